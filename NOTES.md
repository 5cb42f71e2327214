# Notes

## Open questions about the spec
- Should an output's final size flag a cursor's stride in a run that didn't have that cursor, as when
  the file was opened for another purpose that night? For a file under its own name it does. Under
  `--same` it doesn't, since a cursor only has the sizes of files that it had open. So rule 12 fails in
  that case. Making the two agree would change an answer, so both are as they were.

## Rules that must always hold
1. A stride that I'm shown divides every offset difference that is cited for it.
2. A stride is never passed off as a record size if it could be a buffer's size, or if an output's
   recorded final size is out of step with it. A length that's said to come from the file's sizes may
   equal it, and the stride stays flagged.
3. I'm never told that a file is unused, however still its offset was.
4. I'm only told of a relationship that held on samples that played no part in finding it. Nor is a
   length or a match ever confirmed just by sizes that the fitting already had.
5. Every offset that the account quotes is in the trace, at the line that it names.
6. Watching doesn't harm the job: it isn't paused, it isn't killed because a trace can't be saved, and
   work that it left behind is never killed.
7. One `record` never has two runs of my job going at once.
8. One press of Ctrl-C or Ctrl-\ gives my job one signal, whatever is redirected.
9. The traces that I already have still open, and are never changed or overwritten. Half a trace is
   never taken for a whole one.
10. Every size that's shown for a length is in step with it, and a possible block size is never called
    a record.
11. Offsets in two files that the trace names differently are never counted or cited as a move. Two
    files that have one name in a trace count as one.
12. `--same` changes no answer unless it's given. If each run has just one file that matches a wildcard,
    the answer is what it would be had that file always had the wildcard for its name, apart from the
    order of the rows for files that were never open.

## Other rules

### Recording
- SIGTERM, SIGHUP, SIGINT and SIGQUIT are requests to stop, and the recorder ends by that signal once
  the command has. It ignores any other signal that would end it and can be caught, such as SIGUSR1.
- At a terminal, SIGINT and SIGQUIT are only passed on if the command has left the recorder's process
  group. The recorder is at a terminal if its input or errors are on one, or once it has been in one's
  foreground.
- SIGKILL to the recorder doesn't kill what the command started, and leaves no trace of that run.
- A run that fails or is interrupted is saved and is the last of that `record`. `explain` uses it like
  any other, and shows how it ended.
- Work that's left in the background is waited for even if the command failed, or the trace can't be
  saved. The recorder says that it's waiting once in each such run, but not if it has already been
  asked to stop.
- A trace has `"left_running":true` just if a request to stop ended its run while work remained. Its
  row in the account, and the recorder's own line about it, end with ", and left work running".
- A child that the recorder already had, such as the `tee` of `2> >(tee log)`, is neither sampled nor
  waited for.
- A run gets its number when it ends, after any trace that was copied in meanwhile. Until then it's
  saved as `.next-run`, which `explain` ignores and the next run replaces. A second recorder is refused
  while one is using the same folder of traces.

### What a trace has
- Only regular files are sampled. One that's outside the data folder goes by its absolute path, or by
  the name of a link to it in that folder.
- A file that's deleted before it's sampled keeps its name if it was in the data folder when the run
  began, and is unchanged. Any other is called "(deleted file N)", with one number for each inode,
  unless it's one that README.md's limits call `NAME (deleted)`.
- Descriptors on one file count as one until 48 readings in a row show them at different offsets,
  with one standing still or staying ahead.
- A descriptor that appends, and that Linux shows at 0, is left at 0 and not put at its file's end if
  that's its cursor's first sample, or if the same descriptor was recorded at 0 in the sample before,
  or could read and was then short of the end.
- A descriptor is left out of a sample if it's seen to change files during it, or if its path leads
  the recorder to a different file. A sample only counts as hidden if /proc refuses the same thing 32
  times in a row.
- `final_sizes` has each file that was seen open for writing, or for reading and writing, wherever it
  is. One is left out if it can't be looked at, or if its path no longer leads to the inode that was
  last seen there, as after a rename. If work was left running, it's the size at that time.

### Confirming a pattern
- At least one run is withheld, unless there's only one, which confirms nothing.
- A pattern needs 8 trials in the fitting runs and 8 in the withheld ones. A rescan, and the order of
  two files, need just 1, since a run may have only one.
- One run with enough trials, of which under 9 in 10 pass, defeats a pattern whatever the others show.
  A withheld run that has none doesn't count against it, but the account says how many such runs there
  were.
- A pattern that isn't confirmed is counted and never named.
- A motion is only fitted for a file that was open in more than half of the fitting runs, and a
  relationship needs the motions of both its files to be confirmed.
- A file that's never seen open in a run is taken to be motionless in it. So a run in which the other
  file advances alone counts against their relationship, unless that's only about their order.

### Strides and motions
- A stride is at least 2 bytes, and ignores moves to or from either end of the file. Up to 1 in 10 of
  the other differences may go uncited for it, and the account counts them.
- A final size only counts for a cursor that can write. "In a file of up to N bytes" gives the larger
  of that and the largest sampled size, and no trial uses it.
- A step back is to a file's start if it lands in the lowest quarter of the offsets seen there. Of 29
  moves, the first tenth are the first 2.
- A run in which a file makes 8 moves with no large step back defeats a rescan. A rewind doesn't
  count unless the job then gets through more than a sixteenth of the ground again.
- An advance that comes before another file is first seen open has no rewind of that file.
- A move isn't a lookup's jump if it's one of 5 in a row that go the same way, the longest about 4
  times the shortest or less. Nothing is a jump in a run that would be called a rescan on its own.

### The account's words
- Files are called a merge only if they all move while one of them advances. A file that's matched
  with two others in turn is in two merges. A merge counts different files, by the names that they're
  shown with, and lists every opening. If they're all of one file, that's "one file compared or merged
  with itself".
- A nested loop is only said to be for every record if 9 in 10 of the outer file's moves are one
  record long, on each side of the split.
- A file is "gone through again and again while" another is scanned only if every run that has both
  shows two rewinds of one file between the scanned file's first and last moves. One in the same sample
  as either move doesn't count. Otherwise it's "gone through more than once, and moves while" that's
  scanned.
- With a length "by its sizes", the cursor's section points to `shape sizes`. Such a length never makes
  a nested loop "for every record", or gives an unexplained file a section.
- A file that's opened for more than one purpose is labeled with each, as in "`a` (writing)". In a
  name, a backtick, a backslash or a byte that can't be printed is shown as in `\xe4`.
- Over 5 unexplained files in one folder outside the data folder share a row.

### Lengths from sizes
- `sizes` lists by name every file that a trace has as a data file, open or mapped. One that goes by
  an absolute path needs verdict 3 or 4, and a "(deleted file N)" doesn't.
- A file's size in a run is its final size if a sample shows it open for writing, or for both. It then
  has none if the trace lacks that, or the job failed or left work running. If it's only seen open for
  reading, it's the largest size sampled, and otherwise its size when the run began. Zero is none.
- A file's length is the greatest common divisor of the differences between its fitting sizes. Its
  verdict is the first of these that applies:
  1. "too few sizes", unless the fitting runs have 4 different ones, and a withheld run has a new one.
  2. "no length confirmed", if the length is under 10, or any withheld size is out of step.
  3. "a possible block size", if it's 500 or more, or a power of two.
  4. Records of that length, and any bytes that are left over. Only these have counts, which are the
     size over the length, rounded down.
- A file is tried against just one other: the first earlier one by name whose count differs from its
  own by a constant in the fitting runs where both have one, over 4 different counts. One with fewer is
  passed over, and so is one whose length isn't confirmed. The match is reported if it holds in all
  such withheld runs, and one of them has a count that this file had in no fitting run, shared or not.

### Files that `--same` joins
- A wildcard isn't refused just because earlier ones take all the names that it matches.
- Each time a matching file is opened, it keeps its opening's number unless another matching file is
  open under that number for the same purpose. It then gets the lowest that's free.
- Each file keeps its own ground, start, ends, large steps and first tenth of moves, and can move from
  where it was left, even if the cursor had others open in between. A cursor that can read and write is
  an output if any of its files grew.
- When a wildcard's size is picked, being mapped isn't being open, and no other file stands in for one
  that has no size.
- An excerpt keeps to one file for each cursor, and has a dash where that file wasn't open. The chart
  shows whichever was open. Among files that are mapped or never open, a wildcard is listed where its
  first file would be.
- Traces are compared for copies after their files have been given the wildcards' names.
