# The Shape of Its Reading

`shape` works out how an undocumented Linux program uses its data files. It samples the program's
position in each open file, through /proc, and writes a proposed account of the job in Markdown:
record sizes, scans, lookups, nested loops and merges, each with the samples that support it.

## Try it
Build it with `stet release -o out/shape`, and put that folder on your PATH. Here `join` stands in
for the mystery program.

    mkdir data
    seq -f '%09.0f north' 1 2 4000000 > data/north.dat
    seq -f '%09.0f south' 1 3 4000000 > data/south.dat
    shape record --data data --traces traces --runs 3 \
      sh -c 'join data/north.dat data/south.dat > data/both.out'
    shape explain traces

The account begins with a guess and a chart. Then come the findings, with their counts and their
lines in the traces, and the files that remain unexplained.

    - Probably a merge or a match of 2 sorted files: `north.dat` and `south.dat` are scanned side by side. ...
    - `both.out` is written as the job reads `north.dat` and `south.dat`.

    **Stride of 4,096 bytes:** a possible buffer size, since it's a multiple of 512 bytes, ...

**`record` really runs the job,** so give it a copy of any data that the job changes. Each run adds
a file `run-N.jsonl`. Record at least two, since the last third are withheld from the fitting and
used to check it. Runs on different data make the best check: call `record` for each, with the same
`--traces`.

| Option of `record` | Meaning |
|-|-|
| `--data FOLDER` | The job's files, which are named relative to this folder |
| `--traces FOLDER` | Where to add the traces |
| `--runs N` | How many times to run the job (1) |
| `--every TIME` | The average wait between samples (1ms). Try `100us` for a short job, or `20ms` for one that takes hours |
| `--input PATH` | Standard input, opened afresh for each run. A shell's `<` would be used up by the first |

The exit code is 0 on success, 1 if the job failed, and 2 for any other error.

## What offsets can't show
- A library's buffer hides the records inside it. A stride that may be a buffer's is flagged.
- pread, pwrite and memory mappings move no offset, so a still file is never called unused.
- Rescans that are quicker than a few samples look like lookups. Try a shorter `--every`.
- It follows the job and its descendants, but not a process whose parent has exited, or a server
  that works on the job's behalf.

## What's proved, and what's tested
Proved:
- A stride divides every offset difference that is cited for it.
- A stride of 500 bytes or more, or a power of two, is marked as a possible buffer size.
- No run is both fitted and withheld, and two runs are enough to have one of each.
- Every motion and relationship that's reported passed at least 9 in 10 of its trials on the
  withheld runs. That each trial measures the right thing is only tested.

Only tested, on simulated jobs and on real processes:
- Sampling, saving traces, and leaving the job unharmed by a signal or a failed save.
- That the right stride and kind of job are found, that strides hold on the withheld runs, and that
  those runs have no say in what's proposed.
- The account's text: that it shows the buffer flag, never calls a file unused, and quotes only
  offsets that are in the traces at the lines that it names.

Each trace is checked as it's read, and one that's malformed or unfinished is refused.
