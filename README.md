# The Shape of Its Reading

`shape` works out how an undocumented Linux program uses its data files. It samples the program's
position in each open file, through /proc, and writes a proposed account of the job in Markdown:
record sizes, scans, lookups, nested loops and merges, each with the samples that support it.

## Try it
Build it with `stet release -o out/shape`, and put that folder on your PATH. Here `join` stands in
for the mystery program.

    mkdir data
    seq -f '%09.0f north' 1 2 4000000 > data/north.dat
    seq -f '%09.0f south' 1 3 4000000 > data/south.dat
    shape record --data data --traces traces --runs 3 \
      sh -c 'join data/north.dat data/south.dat > data/both.out'
    shape explain traces

The account begins with a guess and a chart. Then come the findings, with their counts and their
lines in the traces, and the files that remain unexplained.

    - Probably a merge or a match of 2 sorted files: `north.dat` and `south.dat` are scanned side by side. ...
    - `both.out` is written as the job reads `north.dat` and `south.dat`.

    **Stride of 4,096 bytes:** a possible buffer size, since it's a multiple of 512 bytes, ...

**`record` really runs the job,** so give it a copy of any data that the job changes. Each run adds
a file `run-N.jsonl`. Record at least two, since the last third are withheld from the fitting and
used to check it. Runs on different data make the best check: call `record` for each, with the same
`--traces`.

A job may count a file's lines or read its trailer before it scans it. So if a file steps back to its
start within the first tenth of its moves in a run, that step fails one trial of a scan, but the
ground before it is new again. Other trials are unchanged.

A run lasts until the command and every process descended from it have ended, and all of them are
sampled. Its exit is the command's own. If the job starts a daemon, end the wait with Ctrl-C or
SIGTERM: the recorder saves the trace, starts no more runs, and sends the daemon nothing. A terminal
does send Ctrl-C to any work that's still in the recorder's process group. One press of Ctrl-C or
Ctrl-\ reaches the command once, whatever is redirected.

| Option of `record` | Meaning |
|-|-|
| `--data FOLDER` | The job's files, which are named relative to this folder |
| `--traces FOLDER` | Where to add the traces |
| `--runs N` | How many times to run the job (1) |
| `--every TIME` | The average wait between samples (1ms). Try `100us` for a short job, or `20ms` for one that takes hours |
| `--input PATH` | Standard input, opened afresh for each run. A shell's `<` would be used up by the first |

The exit code is 0 on success, 1 if the job failed, and 2 for any other error.

## Record lengths from the files' sizes
Most jobs work through buffers, which hide their records from the offsets. But a file of fixed
records still grows and shrinks by whole ones, and `shape sizes traces` looks for that.

    `customers.dat`: 120-byte records
      fitting: 60000 (500), 63600 (530), 61320 (511), 60240 (502)
      withheld: 65640 (547), 62400 (520)
    `labels.out`: 133-byte records, and 50 bytes more
      fitting: 66550 (500), 70540 (530), 68013 (511), 66816 (502)
      withheld: 72801 (547), 69210 (520)
      as many records as `customers.dat`
    `rates.dat`: too few sizes
    A length may be a few records. More runs on different data make that less likely.

It gives each run's size, or "-" for none, with the count of records in brackets. Where a stride
gives no record size, the account uses this one, as in "(120-byte records, by its sizes)".

**Record a week of runs on different data.** A file needs 4 different sizes in the fitting runs and a
new one in a withheld run, so `--runs` on the same data won't do.

**A length can be a multiple of the true one,** as when each run appends the same amount: a log that
gains three 40-byte records every night seems to have 120-byte ones. A length under 10 bytes isn't
confirmed, and one that's 500 or more, or a power of two, is only called a possible block size.

## Files with dated names
If the job reads `orders.20270101.dat` one night and `orders.20270102.dat` the next, tell `explain` or
`sizes` that they're the same file. Put each pattern in quotes, or the shell may expand it.

    shape explain --same 'orders.*.dat' --same 'report.*.out' traces

- A pattern has exactly one `*`, for one or more characters other than `/`. It matches a whole name as
  the traces give it, so a file outside the data folder needs an absolute pattern. One that matches
  nothing is refused.
- All the files that match are shown as one, under the pattern. A name that matches several patterns
  goes with the first.
- A move is only ever between two offsets of one file. So files that are used in turn are one scan, and
  going through the same ones again is a repeated scan. Several that are open at once look like one
  that's open twice, as in "`orders.*.dat` (opening 2)".
- A cursor has the sizes of all the files that it had open in a run. "Up to" gives the largest, and a
  stride is flagged if it's out of step with any.
- `sizes`, and a length "by its sizes", take one file from each run: the last by name that was seen
  open, or if none was, the last that was there when the run began. So dates should sort in order, with
  the year first.

## What offsets can't show
- A library's buffer hides the records inside it. A stride that may be a buffer's is flagged.
- pread, pwrite and memory mappings move no offset, so a still file is never called unused.
- Rescans that are quicker than a few samples look like lookups. Try a shorter `--every`.
- A lookup "for every record" means one for each advance that was sampled. If the job reads many
  records at a time, it may be looking up only some of them.
- Lookups can be missed if their keys are all in one small part of the file. So can bash's `read` of a
  small file, since it reads ahead and seeks back.
- A stride can be part of a record, if the job reads each one in pieces. Compare it with `sizes`.
- A file that's open for reading and writing is called an output if it grew at all. So a master file
  that's read through and then added to is "written", and its merge is lost.
- A file that's reopened for appending is recorded at its end until it's written to. Older traces have
  it at 0, so there it can seem to jump.
- An output's buffer can still pass for a record if its size is under 500 bytes and isn't a power of
  two, and no run has a final size that's out of step with it. The output may happen to end on a
  whole buffer, or the job may remove, rename or replace it before the run ends, and the account gives
  no warning. Older traces have no final sizes at all.
- Two openings of one file count as one for as long as both jump about without a pause.
- It follows the job and its descendants, but not a server that works on the job's behalf. If the
  recorder is started with children of its own, as by `helper & exec shape ...`, a process that they
  leave without a parent during a run is taken for the job's.

## Other limits
- A file that's removed or replaced while it's mapped, or while it's open and has a second hard link,
  shows up as another file, `NAME (deleted)`. An order may then be reported between the two.
- Temporary files that are made and deleted in turn can be taken for one that's gone through more than
  once. So can files that take one name in turn.
- Files in a linked subfolder of the data folder are left out, unless a sample shows them in use.
- A run that failed at once is still withheld, and can leave nothing confirmed. Remove its trace.
- Under `--same`, an output that's never seen open, as when it's renamed into place, gets the size of
  the night before. An empty last file leaves its run with no size in `sizes`.
- A pace between files that each get only a few samples can be well off, since it leaves out what came
  before each file's first sample.
- `record` is slow to start on a folder of many links: about 5 s for 40,000, and 90 s for 200,000.
- A script with no `#!` line has to be run as `sh ./job`. Traces have to be files, and not links to
  another folder.
- At a terminal, a SIGINT or SIGQUIT from `kill` is taken for a key press, and isn't passed on. Use
  SIGTERM.
- `explain` is slow on thousands of scanned files, since it tries them in pairs. It takes about 3 s
  for 2,000, and a minute for 8,000.
- `sizes` compares the files that have records in pairs too. It takes about 3 s for 30,000 of them,
  and 25 s for 100,000.
- The job doesn't inherit variables whose names begin with `STET_`, or an ignored SIGPIPE.

## What's proved, and what's tested
The proofs say that what's reported has passed its checks, and not that all there is to find gets
found. Unless a rule says otherwise, printing a result in the account or the report is only tested.

Proved, and where each proof stops:
- A stride divides every offset difference that is cited for it.
- A stride is marked as a possible buffer size if it's 500 bytes or more, or a power of two. It's also
  marked if, in any run, the largest sampled size of any of its cursor's files, or an output's final
  size, isn't a whole number of strides, with or without a header. A marked stride is worded as a
  possible buffer size, and gives the summary no record size, though the file's sizes may. Recording
  those sizes is only tested, and so is gathering them from the files that `--same` joins.
- A header's size is only given if 9 in 10 offsets agree with it, both in the fitting runs and in
  the withheld ones. Finding it, and counting those offsets, are only tested.
- No run is both fitted and withheld, and two runs are enough to have one of each.
- Every stride, way of moving and relationship that's found was proposed from the fitting runs alone,
  and passed at least 9 in 10 of its trials on the withheld runs. Its fitting and withheld counts are
  the totals of those runs' trials. That each trial measures the right thing, and that the summary says
  no more than was found, are only tested.
- When `sizes` gives a length, each of the file's sizes is a whole number of that length plus the same
  leftover, and one withheld size wasn't seen in the fitting. The length is a possible block size just
  if it's 500 or more, or a power of two. It's then worded as that, has no counts of records, and isn't
  passed to the account as a record length.
- When `sizes` says that a file has as many records as another, give or take a constant, that holds in
  every run where both have a count. In one of those that's withheld, the file has a count that it had
  in no fitting run. For this rule and the last, picking each run's size and working out the counts are
  only tested, against a slow model.
- A pattern of `--same` needs exactly one `*`, and matches just the names described above. The first
  one that matches a name is picked for it. Without `--same`, no files are joined. Joining the matching
  files, picking their size and refusing a pattern that matches nothing are only tested.
- `explain` and `sizes` change no file.
- The recorder sends the job no signal but a SIGINT, SIGQUIT, SIGTERM or SIGHUP that it has just
  received, and sends that to the command alone, never to work that was left behind. Once the
  command has started, the recorder waits for it, even if the trace can't be saved. That doesn't
  hold if the recorder panics or is killed, which kills the command. That it survives each signal
  that can be caught is only tested. Its code for watching can't panic on a bad index or an
  out-of-range number, but could in a library, at a written `panic`, or if a counter overflows.
- No run starts until the last one's command has ended, and a check has then found none of its work
  left. That the check finds every process is only tested, on families of real ones.
- The recorder only saves over its own draft. It renames that once it's been saved whole, by a call
  that replaces nothing, and it removes no trace. That the draft never has a trace's name is only
  tested, and what the job itself does to the traces isn't covered. On a disk with neither hard links
  nor such a rename, a trace that arrives at that very moment could be replaced.
- A trace is refused if it has no end line, or has anything after that line. Passing every line of
  the file to that check is only tested.

Only tested:
- That the right stride and kind of job are found, on simulated jobs and on real processes.
- The account's text, by an audit that works from the traces' own lines. It checks each quoted
  offset, counts each kind of trial again with separate code, and checks that every file that was
  seen has a section or is listed with the warning that it may be in use. The audit has the same
  definitions of the trials, so only the example jobs can show that one is wrong.
- That with one matching file in each run, `--same` gives the answer for a file that always had the
  pattern's name, and that with several, each offset stays at its own line. Both use drawn jobs.
- That offsets in two files are never counted or cited as a move, by that audit on drawn jobs.
- That a file that's only appended to isn't seen to step back, on drawn steps and on real jobs.
- That a key gives the job one signal, at a real terminal.
- Sampling, including a descriptor that's closed or reused in the middle of a sample. Before Linux
  5.14, one that goes to another file and back in that time can still get the wrong offset. A
  process that /proc really hides is only tried on a fake disk.
- That a signal is passed on, and that a new trace is whole or missing after a kill, a power loss or
  a failing disk.

Checked at run time: each trace is checked as it's read, and one that's malformed, or is a copy of
another, is refused.
