# The Shape of Its Reading

`shape` works out how an undocumented Linux program uses its data files. It's meant for a team that has
inherited a batch job with no source code. It runs the job, samples its position in each open file
through /proc, and writes a proposed account of the job in Markdown. The account gives record sizes,
scans, lookups, nested loops and merges, each with the samples that support it.

## Try it
Build it with `stet release -o out/shape`, and put the folder `out` on your PATH. Then run these
commands in an empty folder. Here `join` stands in for the mystery program.

    mkdir data
    seq -f '%09.0f north' 1 2 4000000 > data/north.dat
    seq -f '%09.0f south' 1 3 4000000 > data/south.dat
    shape record --data data --traces traces --runs 3 \
      sh -c 'join data/north.dat data/south.dat > data/both.out'
    shape explain traces

`record` runs the job three times, and saves what it saw in each run as a trace, `traces/run-N.jsonl`.
`explain` reads those traces, and prints an account that includes these lines.

    - Probably a merge or a match of 2 sorted files: `north.dat` and `south.dat` are scanned side by side. ...
    - `both.out` is written as the job reads `north.dat` and `south.dat`.

    **Stride of 4,096 bytes:** a possible buffer size, since it's a multiple of 512 bytes, ...

| Option of `record` | Meaning |
|-|-|
| `--data FOLDER` | This folder has the job's files, which are named relative to it. |
| `--traces FOLDER` | The traces are added to this folder. |
| `--runs N` | The job is run this many times, or else once. |
| `--every TIME` | This is the average wait between samples, which is otherwise 1ms. Try `100us` for a short job, or `20ms` for one that takes hours. |
| `--input PATH` | This file is opened afresh as each run's standard input. A shell's `<` would be used up by the first run. |

The exit code is 0 on success, 1 if the job failed, and 2 for any other error.

## Recording your own job
**`record` really runs the job,** so give it a copy of any data that the job changes.

Record at least two runs, since some are kept back to check what the others suggest. Runs on different
data make the best check, so call `record` for each set of data, with the same `--traces`.

A run lasts until the command and every process descended from it have ended, and all of them are
sampled. Its exit is the command's own. If the job starts a daemon, end the wait with Ctrl-C or
SIGTERM. The recorder then saves the trace, starts no more runs, and sends the daemon nothing. A
terminal does send Ctrl-C to any work that's still in the recorder's process group. One press of Ctrl-C
or Ctrl-\ reaches the command once, whatever is redirected.

## Reading the account
The account begins with a guess at the job and a chart of its offsets. Then come the findings, with
their counts and their lines in the traces, and last the files that remain unexplained. The account and
this page use these words.

- A **cursor** is one position that the job keeps in a file, and its **offset** is how many bytes into
  the file it is. A file that's open twice at once has two cursors, and the second is shown as
  "(opening 2)".
- A **move** is the change from one sampled offset to the next. The job may have done much more in
  between.
- A **stride** is a number of bytes that a cursor's moves are multiples of. It may be the size of a
  record, or just of a buffer.
- A **pattern** is a statement about the job, such as that it scans a file, or that one file jumps
  whenever another advances.
- The last third of the runs are **withheld**, and the others are the **fitting** runs. Patterns and
  strides are proposed from the fitting runs alone, and then checked on the withheld ones.
- A **trial** is one chance for a pattern to turn out false. For instance, each move is a trial of a
  scan. A pattern has to pass 9 in 10 of its trials, both in the fitting runs and in the withheld ones,
  and the account prints the counts.
- The **ground** is the part of a file that a cursor has already got past. A scan has to keep moving
  forward to new ground, which tells it from a second pass.

A job may count a file's lines or read its trailer before it scans it. So if a file steps back to its
start within the first tenth of its moves in a run, that step fails one trial of a scan, but the ground
before it is new again. That only applies to the trials of a scan.

## Finding record lengths from the files' sizes
Most jobs work through buffers, which hide their records from the offsets. But a file of fixed records
still grows and shrinks by whole ones, and `shape sizes` looks for that. These commands record six
nights of a job that writes a header, and then a label for each customer.

    mkdir office
    seq 100 > office/rates.dat
    for count in 500 530 511 502 547 520; do
      seq -f '%0119.0f' $count > office/customers.dat
      shape record --data office --traces week sh -c '
        exec > office/labels.out
        printf "%049d\n" 0
        sed "s/$/ north office/" office/customers.dat
        sleep 0.1'
    done
    shape sizes week

The last one prints this report.

    `customers.dat`: 120-byte records
      fitting: 60000 (500), 63600 (530), 61320 (511), 60240 (502)
      withheld: 65640 (547), 62400 (520)
    `labels.out`: 133-byte records, and 50 bytes more
      fitting: 66550 (500), 70540 (530), 68013 (511), 66816 (502)
      withheld: 72801 (547), 69210 (520)
      as many records as `customers.dat`
    `rates.dat`: too few sizes
    A length may be a few records. More runs on different data make that less likely.

It gives each run's size, or "-" for none, with the count of records in brackets. Where a stride gives
no record size, the account uses this one, as in "(120-byte records, by its sizes)".

**Record a week of runs on different data.** A file needs 4 different sizes in the fitting runs and a
new one in a withheld run, so `--runs` on the same data won't do.

## Counting files with dated names as one
If the job reads `orders.20270101.dat` one night and `orders.20270102.dat` the next, tell `explain` or
`sizes` that they're the same file. Give `--same` a **wildcard** for each such file, which is a name
with a star in it. The program's help and errors call that a pattern. Put each one in quotes, or the
shell may expand it. For such a job's traces, the command would be this one.

    shape explain --same 'orders.*.dat' --same 'report.*.out' traces

- A wildcard has exactly one `*`, for one or more characters other than `/`. It matches a whole name as
  the traces give it, so a file outside the data folder needs an absolute wildcard. One that matches no
  name in any trace is refused.
- All the files that match are shown as one, under the wildcard. A name that matches several wildcards
  goes with the first.
- A move is only ever between two offsets of one file. So files that are used in turn are one scan, and
  going through the same ones again is a repeated scan. Several that are open at once look like one
  that's open twice, as in "`orders.*.dat` (opening 2)".
- A cursor has the sizes of all the files that it had open in a run. "Up to" gives the largest, and a
  stride is flagged if it's out of step with any.
- `sizes`, and a length "by its sizes", take one file from each run. That's the last by name that was
  seen open, or if none was, the last that was there when the run began. So dates should sort in order,
  with the year first.

## Limits

### Uses of a file that can be missed
- pread, pwrite and memory mappings move no offset, so a still file is never called unused.
- `shape` follows the job and its descendants, but not a server that works on the job's behalf.
- Files in a linked subfolder of the data folder are left out, unless a sample shows them open or
  mapped.
- Lookups can be missed if their keys are all in one small part of the file.
- A scan of a small file by bash's `read` can be missed, since it reads ahead and seeks back.
- A run that failed at once is still withheld, and can leave nothing confirmed. Remove its trace.

### Jobs that can be mistaken for others
- Rescans that are quicker than a few samples look like lookups. A nested loop with about six samples
  in each pass can also go unexplained, as one did in 4 tries of 20 with every processor busy. Try a
  shorter `--every`.
- A lookup "for every record" means one for each advance that was sampled. If the job reads many
  records at a time, it may be looking up only some of them.
- A file that's open for reading and writing is called an output if it grew at all. So a master file
  that's read through and then added to is "written", and its merge is lost.
- A file that's reopened for appending is recorded at its end until it's written to. Older traces have
  it at 0, so there it can seem to jump.

### Record sizes that can be wrong
- A library's buffer hides the records inside it. A stride that may be a buffer's is flagged.
- An output's buffer can still pass for a record if its size is under 500 bytes and isn't a power of
  two, and no run has a final size that's out of step with it. The output may happen to end on a whole
  buffer, or the job may remove, rename or replace it before the run ends, and the account gives no
  warning. Older traces have no final sizes at all.
- A stride can be part of a record, if the job reads each one in pieces. Compare it with `sizes`.
- A length from `sizes` can be a multiple of the true one, as when each run appends the same amount. A
  log that gains three 40-byte records every night seems to have 120-byte ones.
- A length under 10 bytes isn't confirmed, and one that's 500 or more, or a power of two, is only called
  a possible block size.

### Files that can be mixed up
- Two openings of one file count as one for as long as both jump about without a pause.
- Temporary files that are made and deleted in turn can be taken for one that's gone through more than
  once. So can files that take one name in turn.
- A file that's removed or replaced while it's mapped, or while it's open and has a second hard link,
  shows up as another file, `NAME (deleted)`. An order may then be reported between the two.
- Under `--same`, an output that's never seen open, as when it's renamed into place, gets the size of
  the night before. An empty last file leaves its run with no size in `sizes`.
- Under `--same`, a pace between files that each get only a few samples can be well off, since it leaves
  out what came before each file's first sample.

### Running the commands
- A script with no `#!` line has to be run as `sh ./job`.
- The job doesn't inherit variables whose names begin with `STET_`, or an ignored SIGPIPE.
- At a terminal, a SIGINT or SIGQUIT from `kill` is taken for a key press, and isn't passed on. Use
  SIGTERM.
- If the recorder is started with children of its own, as by `helper & exec shape ...`, a process that
  they leave without a parent during a run is taken for the job's.
- Traces have to be files, and not links to another folder.

### Speed
- `record` is slow to start on a folder of many links. It takes about 5 s for 40,000, and 90 s for
  200,000.
- `explain` is slow on thousands of scanned files, since it tries them in pairs. It takes about 3 s for
  2,000, and a minute for 8,000.
- `sizes` compares the files that have records in pairs too. It takes about 3 s for 30,000 of them, and
  25 s for 100,000.

## What's proved
The compiler proves these rules for every input. They say that what's reported has passed its checks,
and not that all there is to find gets found. Each one says where its proof stops. Unless it says
otherwise, printing a result in the account or the report is only tested.

### The account
- A stride divides every offset difference that is cited for it.
- A stride is marked as a possible buffer size if it's 500 bytes or more, or a power of two. It's also
  marked if, in any run, the largest sampled size of any of its cursor's files, or an output's final
  size, isn't a whole number of strides, with or without a header. A marked stride is worded as a
  possible buffer size, and gives the summary no record size, though the file's sizes may. Recording
  those sizes and reading them back are only tested, and so is working out which files a wildcard's
  cursor had open.
- A header's size is only given if 9 in 10 offsets agree with it, both in the fitting runs and in the
  withheld ones. Finding it, and counting those offsets, are only tested.
- No run is both fitted and withheld, and two runs are enough to have one of each.
- Every stride, way of moving and relationship that's found was proposed from the fitting runs alone,
  and passed at least 9 in 10 of its trials on the withheld runs. Its fitting and withheld counts are
  the totals of those runs' trials. That each trial measures the right thing, and that the summary says
  no more than was found, are only tested.

### Sizes and wildcards
- When `sizes` gives a length, each of the file's sizes is a whole number of that length plus the same
  leftover, and one withheld size wasn't seen in the fitting. The length is a possible block size just
  if it's 500 or more, or a power of two. It's then worded as that, has no counts of records, and isn't
  passed to the account as a record length.
- When `sizes` says that a file has as many records as another, give or take a constant, that holds in
  every run where both have a count. In one of those that's withheld, the file has a count that it had
  in no fitting run. For this rule and the last, picking each run's size and working out the counts are
  only tested, against a slow model.
- A wildcard needs exactly one `*`, and matches just the names described above. The first one that
  matches a name is picked for it. Without `--same`, the step that joins files leaves each run as it
  was. Joining the matching files, picking their size and refusing a wildcard that matches nothing are
  only tested.

### Your job and your traces
- The recorder sends the job no signal but a SIGINT, SIGQUIT, SIGTERM or SIGHUP that it has just
  received, and sends that to the command alone, never to work that was left behind.
- Once the command has started, the recorder waits for it, even if the trace can't be saved. That
  doesn't hold if the recorder panics or is killed, which kills the command. That it survives each
  signal that can be caught is only tested. Its code for watching can't panic on a bad index or an
  out-of-range number, but could in a library, at a written `panic`, or if a counter overflows.
- No run starts until the last one's command has ended, and a check has then found none of its work
  left. That the check finds every process is only tested, on families of real ones.
- The recorder only saves over its own draft. It renames that once it's been saved whole, by a call that
  replaces nothing, and it removes no trace. That the draft never has a trace's name is only tested, and
  what the job itself does to the traces isn't covered. On a disk with neither hard links nor such a
  rename, a trace that arrives at that very moment could be replaced.
- `explain` and `sizes` change no file.
- A trace is refused if it has no end line, or has anything after that line. Passing every line of the
  file to that check is only tested.

## What's only tested
- Simulated jobs and real processes show that the right stride and kind of job are found.
- An audit checks the account's text against the traces' own lines. It checks each quoted offset, counts
  each kind of trial again with separate code, and checks that every file that was seen has a section or
  is listed with the warning that it may be in use. The audit has the same definitions of the trials, so
  only the example jobs can show that one is wrong.
- On randomly drawn jobs, that audit also checks that offsets in two files are never counted or cited as
  a move.
- Drawn jobs with one matching file in each run get the same answer under `--same` as if the file always
  had the wildcard's name. NOTES.md has one known case where the answers differ. With several matching
  files, drawn jobs show that each offset stays at its own line.
- Drawn steps and real jobs show that a file that's only appended to isn't seen to step back.
- Sampling is tested, even of a descriptor that's closed or reused in the middle of a sample. Before
  Linux 5.14, one that goes to another file and back in that time can still get the wrong offset. A
  process that /proc really hides is only tried on a fake disk.
- A test at a real terminal shows that a key gives the job one signal, and others show that a request to
  stop is passed on.
- Simulations show that a new trace is whole or missing after a kill, a power loss or a failing disk.
- Two older traces are kept as text, to show that they still open.

Each trace is also checked as it's read. One that's malformed, or is a copy of another, is refused.
