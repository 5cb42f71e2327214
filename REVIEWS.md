# Reviews

## 2027-01-09, at 4f40e8d
Tried on the built program, with nothing wrong found: the 24 given cases; `join`, `tac`, `sort`, `awk`
and a C lookup; `nohup`, an ignored SIGCHLD, closed input, a trace that can't be saved, a 70 s run, and
`shape` recording itself; traces that are cut short or empty; patterns that are empty, repeated or not
UTF-8; and `--same` on 3 runs of 2 million samples (3 s, 370 MB). Shell loops, links, mapped files and
seven nights of dated files gave what follows.

### Bugs, worst first
Unless it says otherwise, each job is run by `shape record --data data --traces t --runs 3`, and then
comes `shape explain t`.

1. **An output that's only appended to is said to be used out of order.** Run this with `sh`:

       : > data/report.out
       for i in $(seq 400); do
         (sleep 0.003; echo "0123456789 billed"; sleep 0.003) >> data/report.out
       done

   It should be "written from front to back", or else unexplained, since every write goes to the end
   and nothing seeks. The account says "`report.out` is used out of order" and "**Jumps:** the offset
   leaps both ways, as in lookups". If the loop is `while read id; ... done < data/orders.dat`, it
   also confirms "**Lookup:** `report.out` jumps whenever `orders.dat` advances" (4 tries of 4). A team
   would take a plain report for a file with random access, and README.md gives no warning of it.

2. **A plain scan of a small file by bash isn't recognized.** Make `data/orders.dat` with
   `seq -f '%09.0f' 1 1500`, and run this with `bash`:

       while read id; do /bin/true; done < data/orders.dat

   It should be "scanned from front to back", as it is with 10,000 lines: the spec asks for steady
   scans, and in a like job only 2 of about 2,350 sampled moves went back. In 10 tries of 10 the account
   says "The samples don't support an account of this job". The shorter `--every` that it advises
   (100us) gives the same. With 500 lines it missed 4 of 10, and with 4,000 it missed 7 of 10.

3. **Files in a linked subfolder of the data folder are left out, unless a sample shows them open.**
   Let `data/in` be a link to a folder with `orders.dat` and `never.dat`, and run
   `sh -c 'sleep .1 < data/in/orders.dat'`. The account has `in/orders.dat` as a data file, so
   `in/never.dat` should be listed as "not open in any sample". It's in neither the account nor
   `sizes`, and nothing warns of that. And in six runs of `cat data/in/orders.dat`, too quick to sample,
   on 11, 13, 17, 20, 31 and 42 records of 120 bytes, `sizes` should find that length. It doesn't list
   the file, and refuses `--same 'in/*.dat'` as matching no name.

4. **`record` is slow to start a run on a folder of many links.** Make 200,000 empty files in `real`,
   and link to them by `cp -rs "$PWD/real" data`. One run of `true` should take about as long as with
   `--data real`, which is 2 s. It takes 86 s. For 10,000, 20,000 and 40,000 links it takes 0.6, 1.7
   and 5.3 s.

5. **A mapped file can be reported under a name that no file has.** The job maps `data/index.dat`,
   closes it, removes it and sleeps for 0.2 s. There should be one row, "`index.dat` mapped into
   memory", since NOTES.md says that a deleted file keeps its name. There are two: "`index.dat
   (deleted)` mapped into memory" and "`index.dat` not open in any sample". `sizes` lists both, and
   `--same '*.dat'` misses the first. A mapped file with a newline in its name gets two rows as well.

6. **A pattern isn't ordered like any other name among the files that were never open.** Record `true`
   with `codes.dat` and `z1.parm` in the folder, and again with `codes.dat` and `z2.parm`. With
   `--same '*.parm'`, the account lists `codes.dat` and then `*.parm`. With a file that's really called
   `*.parm`, that comes first. The ticket and rule 14 say that the two answers are the same. A later
   line of NOTES.md allows this order, and so contradicts the rule. Only the order of rows differs.

### For the owner to decide
These follow the ticket, README.md or NOTES.md, but each was seen to mislead.
- **Should matching files that are used in turn count as one that's rewound?** A job that writes one
  new invoice for each order, with `--same 'invoice.*'`, is "Probably a nested loop: `invoice.*` is gone
  through again for every record of `orders.*`". Two files that are each read once are "gone through
  more than once". The account doesn't say that they were different files.
- **Should a pattern's size come from the last file even if that's empty?** The job reads `orders.N.a`,
  120 bytes at a time, and then an empty `orders.N.b`. With `--same 'orders.*'` the account has "offsets
  from 0 to 31,560 were seen, in a file of up to 0 bytes" and "Its records may vary in size", and `sizes`
  has "too few sizes".
- **Should a dated output that was never seen open get last night's size?** The job writes `work.tmp`
  and renames it `report.N.out`. `sizes --same` then shows each report's size one run late, with no
  warning, and misses that it has as many records as the orders.
- **Which size should an output have when two matching ones are written at once?** `part.N.a` gets 300
  records of 70 bytes, and `part.N.b` 300 of 333. With `--same 'part.*'` the first is "in a file of up to
  99,900 bytes", and its stride is "a possible buffer size, since the file doesn't end on a whole
  stride", though it does. That fits the ticket, but not the second question in NOTES.md, which says
  that such a cursor keeps its own size.
- **Should a renamed output's stride be called a record size, with no final size to check it?** A job
  that writes 300 bytes at a time, then 70, and then renames the file, gets "`w.tmp` (300-byte records)".
  README.md names this gap, but writing and then renaming is common, and the account gives no warning.
