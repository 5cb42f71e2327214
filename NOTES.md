# Notes

## Open questions about the spec
- Should two files that have one name in a trace be told apart (rule 16)? That happens if the job
  replaces a file, or if a temporary file gets a deleted one's inode. They count as one, since the owner
  asked for no change there.
- Under `--same`, do the two rewinds for "again and again" have to be of one file? They do, or two
  passes over three parts would be worded as a nested loop.

## Rules that must always hold
1. A stride that I'm shown divides every offset difference that is cited for it.
2. A stride that could be a buffer's size is never passed off as a record size. A length that's said
   to come from the file's sizes may equal it, and the stride stays flagged.
3. I'm never told that a file is unused, however still its offset was.
4. I'm only told of a relationship that held on samples that played no part in finding it.
5. Every offset that the account quotes is in the trace, at the line that it names.
6. Watching doesn't harm the job: it isn't paused, and it isn't killed because a trace can't be saved.
7. A trace that I already have is never overwritten, and half a trace is never taken for a whole one.
8. One `record` never has two runs of my job going at once, and never kills work that the job left
   behind.
9. An output's stride is never called a record size if its recorded final size is out of step with it.
   As in rule 2, a length that comes from its sizes may equal it.
10. The traces that I already have still open.
11. Every size that's shown for a length is in step with it, and a possible block size is never called
    a record.
12. A length or a match is never confirmed just by sizes that the fitting already had.
13. `--same` changes no trace, and no answer unless it's given.
14. If each run has just one file that matches a pattern, the answer is what it would be had that file
    always had the pattern for its name, apart from the order of the rows for files that were never open.
15. One press of Ctrl-C or Ctrl-\ gives my job one signal, whatever is redirected.
16. Offsets in two files that the trace names differently are never counted or cited as a move.

## Other rules
- Whole runs are withheld: the last third of them, and at least one. So one run alone confirms
  nothing.
- A pattern holds if it passes 9 in 10 of its trials on the withheld runs, and the account prints
  the counts.
- Up to 1 in 10 of a file's differences may go uncited for its stride, and the account counts them.
- A lookup is "for every record, as far as samples can tell" if each sampled advance has a jump, even
  if the job reads through a buffer and looks up only some of its records.
- A pattern needs 8 trials in the fitting runs and 8 in the withheld ones. A rescan, and the order of
  two files, need just 1, since a run may have only one.
- One run with enough trials, of which under 9 in 10 pass, defeats a pattern whatever the others show.
- A file that's never seen open in a run is taken to be motionless in it. So a run in which the other
  file advances alone counts against their relationship, unless that's only about their order.
- A move isn't a lookup's jump if it's one of 5 in a row that go the same way, the longest about 4
  times the shortest or less. Nothing is a jump in a run that would be called a rescan on its own.
- A step back is to a file's start if it lands in the lowest quarter of the offsets seen there. Of 29
  moves, the first tenth are the first 2.
- A run in which a file makes 8 moves with no large step back defeats a rescan. A rewind doesn't
  count unless the job then gets through more than a sixteenth of the ground again.
- A file is "gone through again and again while" another is scanned only if every run that has both
  shows two rewinds between the scanned file's first and last moves. One in the same sample as either
  move doesn't count. Otherwise it's "gone through more than once, and moves while" that's scanned.
- A withheld run that has no trials of a pattern doesn't count against it, but the account says how
  many such runs there were.
- A pattern that isn't confirmed is counted and never named. A relationship also needs the motions of
  both its files to be confirmed.
- Files are called a merge only if they all move while one of them advances. A file that's matched
  with two others in turn is in two merges.
- A merge counts different files, by the names that they're shown with, and lists every opening. If
  they're all of one file, that's "one file compared or merged with itself".
- A nested loop is only said to be for every record if 9 in 10 of the outer file's moves are one
  record long, on each side of the split.
- A motion is only fitted for a file that was open in more than half of the fitting runs.
- A stride is at least 2 bytes, and ignores moves to or from either end of the file. It's also
  flagged as a possible buffer size if the file doesn't end on a whole stride, with or without its
  header, in any run. That goes by its largest sampled size, and for a cursor that can write, by its
  final size too. "In a file of up to N bytes" gives the larger of those, and no trial uses the second.
- A trace's `final_sizes` has each file that was seen open for writing, or for reading and writing,
  wherever it is. One is left out if it can't be looked at, or if its path no longer leads to the inode
  that was last seen there, as after a rename. If work was left running, it's the size at that time.
- A file that's open for both reading and writing counts as an output if it grew.
- A descriptor that appends, and that Linux shows at 0, is recorded at its file's end, where it will
  write. It's left at 0 if that's its cursor's first sample, or if the same descriptor was recorded at 0
  in the sample before, or could read and was then short of the end.
- Descriptors on one file count as one until 48 readings in a row show them at different offsets,
  with one standing still or staying ahead.
- A file that's opened for more than one purpose is labeled with each, as in "`a` (writing)". In a
  name, a backtick, a backslash or a byte that can't be printed is shown as in `\xe4`.
- Only regular files are sampled. One that's outside the data folder goes by its absolute path, or by
  the name of a link to it in that folder. Over 5 unexplained ones in a folder share a row.
- A file that's deleted before it's sampled keeps its name if it was in the data folder when the run
  began, and is unchanged. Any other is called "(deleted file N)", with one number for each inode. But
  one that has another hard link, or that's only mapped, is called "NAME (deleted)" once it's removed.
- The list of data files doesn't go into a linked subfolder. A file there is known only if a sample shows
  it open or mapped.
- A descriptor is left out of a sample if it's seen to change files during it, or if its path leads
  the recorder to a different file.
- A sample only counts as hidden if /proc refuses the same thing 32 times in a row.
- A run that fails or is interrupted is saved and is the last of that `record`. `explain` uses it like
  any other, and shows how it ended.
- SIGTERM, SIGHUP, SIGINT and SIGQUIT are requests to stop. They're passed to the command alone, and
  the recorder ends by that signal once the command has. At a terminal the last two aren't passed,
  even if they came from `kill`, unless the command has left the recorder's process group. The recorder
  is at a terminal if its input or errors are on one, or once it has been in one's foreground.
- Work that's left in the background is waited for even if the command failed, or the trace can't be
  saved. The recorder says that it's waiting once in each such run, but not if it has already been
  asked to stop.
- A trace has `"left_running":true` just if a request to stop ended its run while work remained. Its
  row in the account, and the recorder's own line about it, end with ", and left work running".
- A child that the recorder already had, such as the `tee` of `2> >(tee log)`, is neither sampled nor
  waited for.
- The recorder ignores any other signal that would end it and can be caught, such as SIGUSR1.
- SIGKILL to the recorder kills the command too, but not what that started, and leaves no trace of
  that run.
- A run gets its number when it ends, after any trace that was copied in meanwhile. Until then it's
  saved as `.next-run`, which `explain` ignores and the next run replaces.
- A second recorder is refused while one is using the same folder of traces.
- `explain` and `sizes` refuse a trace that's a copy of another, since that would confirm itself.
- A file's size in a run is its final size if a sample shows it open for writing, or for both. It then
  has none if the trace lacks that, or the job failed or left work running. If it's only seen open for
  reading, it's the largest size sampled, and otherwise its size when the run began. Zero is none.
- A file's length is the greatest common divisor of the differences between its fitting sizes. Its
  verdict is the first of these that applies:
  1. "too few sizes", unless the fitting runs have 4 different ones, and a withheld run has a new one.
  2. "no length confirmed", if the length is under 10, or any withheld size is out of step.
  3. "a possible block size", if it's 500 or more, or a power of two.
  4. Records of that length, and any bytes that are left over.
- Only a file with verdict 4 has counts: its size over its length, rounded down. Two files are
  compared over the runs where both have one.
- A file is tried against just one other: the first earlier one by name whose count differs from its
  own by a constant in those fitting runs, over 4 different counts. One with fewer is passed over, and
  so is one whose length isn't confirmed. The match is reported if it holds in all those withheld runs,
  and one of them has a count that this file had in no fitting run, shared or not.
- `sizes` lists by name every file that a trace has as a data file, open or mapped. One that goes by
  an absolute path needs verdict 3 or 4, and a "(deleted file N)" doesn't.
- Where a cursor's stride gives no record size and its file has verdict 4, the summary gives that
  length "by its sizes", and the cursor's section points to `shape sizes`. That never makes a nested
  loop "for every record", or gives an unexplained file a section.
- A pattern of `--same` has exactly one `*`, for one or more characters other than `/`, and matches a
  whole name. A name goes with the first pattern that it matches. A pattern is refused if it matches no
  name in any trace, but not if earlier patterns take all that it matches.
- For `sizes`, and for a length "by its sizes", a pattern's size in a run is that of one file: the last
  by name that was seen open, or else the last that was there when the run began. Being mapped isn't
  being open. If that file has no size, no other stands in for it.
- Each time a matching file is opened, it keeps its opening's number unless another matching file is
  open under that number for the same purpose. It then gets the lowest that's free.
- A move is between two offsets of one file, even if the cursor had others open in between. Each file
  has its own ground, start, ends, large steps and first tenth of moves. "Again and again" takes two
  rewinds of one file.
- A pace goes by moves alone, so it leaves out what came before each file's first sample.
- A cursor's sizes are those of all the files that it had open in that run, with their final sizes if it
  can write. "Up to" gives the largest, and a stride is flagged if it's out of step with any. One that
  can read and write is an output if any of them grew.
- An excerpt keeps to one file for each cursor, and has a dash where that file wasn't open. The chart
  shows whichever was open.
- Among files that are mapped or never open, a pattern is listed where its first file would be.
- Traces are compared for copies after their files have been given the patterns' names.
