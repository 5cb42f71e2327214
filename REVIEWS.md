# Reviews
Since these reviews, bug 1 of the first and bugs 1 to 3 of the second have been fixed, and the owner has
settled the first one's questions 1, 2 and 4. The rest need no change to the program, and those that
could mislead are among README.md's limits.

## 2027-01-09, at 4f40e8d
Tried on the built program, with nothing wrong found: the 24 given cases; `join`, `tac`, `sort`, `awk`
and a C lookup; `nohup`, an ignored SIGCHLD, closed input, a trace that can't be saved, a 70 s run, and
`shape` recording itself; traces that are cut short or empty; patterns that are empty, repeated or not
UTF-8; and `--same` on 3 runs of 2 million samples (3 s, 370 MB). Shell loops, links, mapped files and
seven nights of dated files gave what follows.

### Bugs, worst first
Unless it says otherwise, each job is run by `shape record --data data --traces t --runs 3`, and then
comes `shape explain t`.

1. **An output that's only appended to is said to be used out of order.** Run this with `sh`:

       : > data/report.out
       for i in $(seq 400); do
         (sleep 0.003; echo "0123456789 billed"; sleep 0.003) >> data/report.out
       done

   It should be "written from front to back", or else unexplained, since every write goes to the end
   and nothing seeks. The account says "`report.out` is used out of order" and "**Jumps:** the offset
   leaps both ways, as in lookups". If the loop is `while read id; ... done < data/orders.dat`, it
   also confirms "**Lookup:** `report.out` jumps whenever `orders.dat` advances" (4 tries of 4). A team
   would take a plain report for a file with random access, and README.md gives no warning of it.

2. **A plain scan of a small file by bash isn't recognized.** Make `data/orders.dat` with
   `seq -f '%09.0f' 1 1500`, and run this with `bash`:

       while read id; do /bin/true; done < data/orders.dat

   It should be "scanned from front to back", as it is with 10,000 lines: the spec asks for steady
   scans, and in a like job only 2 of about 2,350 sampled moves went back. In 10 tries of 10 the account
   says "The samples don't support an account of this job". The shorter `--every` that it advises
   (100us) gives the same. With 500 lines it missed 4 of 10, and with 4,000 it missed 7 of 10.

3. **Files in a linked subfolder of the data folder are left out, unless a sample shows them open.**
   Let `data/in` be a link to a folder with `orders.dat` and `never.dat`, and run
   `sh -c 'sleep .1 < data/in/orders.dat'`. The account has `in/orders.dat` as a data file, so
   `in/never.dat` should be listed as "not open in any sample". It's in neither the account nor
   `sizes`, and nothing warns of that. And in six runs of `cat data/in/orders.dat`, too quick to sample,
   on 11, 13, 17, 20, 31 and 42 records of 120 bytes, `sizes` should find that length. It doesn't list
   the file, and refuses `--same 'in/*.dat'` as matching no name.

4. **`record` is slow to start a run on a folder of many links.** Make 200,000 empty files in `real`,
   and link to them by `cp -rs "$PWD/real" data`. One run of `true` should take about as long as with
   `--data real`, which is 2 s. It takes 86 s. For 10,000, 20,000 and 40,000 links it takes 0.6, 1.7
   and 5.3 s.

5. **A mapped file can be reported under a name that no file has.** The job maps `data/index.dat`,
   closes it, removes it and sleeps for 0.2 s. There should be one row, "`index.dat` mapped into
   memory", since NOTES.md says that a deleted file keeps its name. There are two: "`index.dat
   (deleted)` mapped into memory" and "`index.dat` not open in any sample". `sizes` lists both, and
   `--same '*.dat'` misses the first. A mapped file with a newline in its name gets two rows as well.

6. **A pattern isn't ordered like any other name among the files that were never open.** Record `true`
   with `codes.dat` and `z1.parm` in the folder, and again with `codes.dat` and `z2.parm`. With
   `--same '*.parm'`, the account lists `codes.dat` and then `*.parm`. With a file that's really called
   `*.parm`, that comes first. The ticket and rule 14 say that the two answers are the same. A later
   line of NOTES.md allows this order, and so contradicts the rule. Only the order of rows differs.

### For the owner to decide
These follow the ticket, README.md or NOTES.md, but each was seen to mislead.
- **Should matching files that are used in turn count as one that's rewound?** A job that writes one
  new invoice for each order, with `--same 'invoice.*'`, is "Probably a nested loop: `invoice.*` is gone
  through again for every record of `orders.*`". Two files that are each read once are "gone through
  more than once". The account doesn't say that they were different files.
- **Should a pattern's size come from the last file even if that's empty?** The job reads `orders.N.a`,
  120 bytes at a time, and then an empty `orders.N.b`. With `--same 'orders.*'` the account has "offsets
  from 0 to 31,560 were seen, in a file of up to 0 bytes" and "Its records may vary in size", and `sizes`
  has "too few sizes".
- **Should a dated output that was never seen open get last night's size?** The job writes `work.tmp`
  and renames it `report.N.out`. `sizes --same` then shows each report's size one run late, with no
  warning, and misses that it has as many records as the orders.
- **Which size should an output have when two matching ones are written at once?** `part.N.a` gets 300
  records of 70 bytes, and `part.N.b` 300 of 333. With `--same 'part.*'` the first is "in a file of up to
  99,900 bytes", and its stride is "a possible buffer size, since the file doesn't end on a whole
  stride", though it does. That fits the ticket, but not the second question in NOTES.md, which says
  that such a cursor keeps its own size.
- **Should a renamed output's stride be called a record size, with no final size to check it?** A job
  that writes 300 bytes at a time, then 70, and then renames the file, gets "`w.tmp` (300-byte records)".
  README.md names this gap, but writing and then renaming is common, and the account gives no warning.

## 2027-01-09, at cdc36d5
This one looks where the review above didn't, and doesn't repeat its findings. Tried on the built
program, with nothing wrong found: binary search, updates in place, a nested loop that stops early, a
backward scan, a merge with a lookup, offsets up to 1.2 TB, and 200 inputs with 200 outputs (1.5 s);
arguments that look like options, names that aren't UTF-8, and folders and input reached by links; the
job's limits, signal masks and descriptors; Ctrl-Z, `fg` and a full standard error; and a file that's
replaced while it's read.

### Bugs, worst first
Bugs 2 to 6 use a Python job that begins as below. Each run gets a fresh `data`, with `a.dat` and `b.dat`
of 32,000 bytes and `c.dat` of 400,000. Record three with `shape record --data data --traces t`, and run
`shape explain t`. Each was seen in 5 tries of 5, unless it says otherwise.

    import os, random, tempfile, time
    def raw(name, mode="rb"): return open("data/" + name, mode, buffering=0)
    def records(file):
        while record := file.read(80): yield record; time.sleep(0.001)

1. **One Ctrl-C reaches the job twice if input and errors are both redirected, and cuts its cleanup
   short.** At a terminal, run `echo 1 | shape record --data data --traces t python3 job.py 2>log`, or
   the same with `</dev/null` for the pipe, and press Ctrl-C once. This is job.py:

       import time
       try: time.sleep(5)
       finally: time.sleep(0.5); open("count", "w").write("saved")

   It should save `count`, as it does without `shape`: rule 6 says that watching doesn't harm the job,
   and NOTES.md that SIGINT isn't passed on at a terminal. A second SIGINT ends the `finally` block, and
   nothing is saved (10 tries of 10). A job that counts them gets 2, and just 1 with `2>log` alone.

2. **A file that's gone through once beside another is said to be gone through "again and again".**

       a, b = raw("a.dat"), raw("b.dat")
       for _ in records(a): pass
       a.seek(0)
       for _ in records(a): b.read(80)

   This checks `a.dat` and then matches it with `b.dat`, so `a.dat` is never rewound while `b.dat` is
   scanned. The whole summary is "`a.dat` (80-byte records) is gone through again and again while `b.dat`
   (80-byte records) is scanned", which describes a nested loop. No trial on any run supports that, and
   the account's own chart shows one pass. A work file that's opened "w+b", filled from `a.dat`, rewound
   and read back gets the same sentence.

3. **A quick first pass, or one look at the trailer, hides a scan and all that's tied to it.** Make
   `data/orders.dat` with `seq -f '%09.0f' 1 1000000`, and run this with `sh`:

       wc -l < data/orders.dat >/dev/null; awk '{print $1, $1*2}' data/orders.dat > data/out

   It should say that `out` is written as the job reads `orders.dat`, as it does every time without the
   `wc`. It never does, and in 9 tries of 10 the summary doesn't mention `orders.dat` at all. With `cksum`
   for `wc`, that's 10 of 10. The job below should be a merge, but the summary is just "`b.dat` (80-byte
   records) is scanned from front to back", though every move of `a.dat` after its rewind goes forward.

       a, b = raw("a.dat"), raw("b.dat")
       a.seek(-80, 2); a.read(80); time.sleep(0.01); a.seek(0)
       for _ in records(a): b.read(80)

4. **A file with a second hard link becomes two files when it's replaced or removed.** Before each run,
   make a backup with `cp -al data backup`.

       for n, _ in enumerate(records(raw("a.dat"))):
           if n == 200: os.replace("data/b.dat", "data/a.dat")

   It should be one scan of `a.dat`, as it is without the backup. The account confirms "`a.dat` (80-byte
   records) is read first, and then `a.dat (deleted)` (80-byte records)", and `sizes` lists both. If the
   job removes the file as soon as it's open, the scan goes to `a.dat (deleted)`, and `a.dat` is "not open
   in any sample", though NOTES.md says that it keeps its name (seen once). Nothing is mapped here, unlike
   in bug 5 above.

5. **A lookup for every record is missed if the keys are all in one part of the file.**

       c = raw("c.dat"); time.sleep(0.01)
       for _ in records(raw("a.dat")): c.seek(80 * random.randrange(4750, 5000)); c.read(80)

   It should be a lookup in `c.dat` for every record of `a.dat`, as when orders come from the newest
   customers. The summary has only the scan of `a.dat`. A like job is recognized if it seeks as soon as
   the file is open, so that no sample shows offset 0.

6. **Different temporary files are taken for one that's rewound.**

       for _ in range(3):
           with tempfile.TemporaryFile(buffering=0) as t:
               for _ in range(150): t.write(bytes(70)); time.sleep(0.001)

   These are three files, each written once, so they should be deleted files 1, 2 and 3. In 4 tries of 5
   on ext4, the account has one: "`(deleted file 1)` (70-byte records) is gone through more than once".

### For the owner to decide
Each of these follows the notes or is refused openly, but could mislead or hinder a user.
- **Should a master file that's read through and then added to count as an output?** The job opens
  `a.dat` "r+b", reads it all beside `b.dat`, and then appends one record. The summary says "`a.dat`
  (80-byte records) is written as the job reads `b.dat`", and the merge is lost. NOTES.md says that any
  growth makes it an output.
- **Should a stride that's part of a record be called its size?** A job reads each 120-byte record as a
  20-byte key and then the rest. After six runs on different data, `sizes` has "120-byte records", but the
  account has "(20-byte records)", with no sign that the two disagree. README.md only warns of multiples.
- **Should a run that fails at once be withheld?** Three good runs of a merge, and then one that exits
  with 1 before it opens its data, give "The samples don't support an account of this job", and advice to
  use a larger input. The run's row shows its exit, but nothing says that removing its trace would help.
- **Should a lookup for 1 record in 50 be called one "for every record"?** It is, if the input is read
  through a 4,096-byte buffer. README.md and NOTES.md name this gap, but the account only adds "as far as
  samples can tell", even though it has flagged that stride as a possible buffer.
- **Should traces be usable through links?** `sizes` and `explain` refuse a folder of links to traces that
  are kept elsewhere, with "access is denied" and advice to edit package.stet.
- **Should `record` run a script that has no `#!` line, as a shell and `env` do?** It says only that
  `"./job" can't be run`, and doesn't suggest `sh ./job`.
