# Notes

## Open questions about the spec
- **What is withheld?** The spec doesn't say. Whole runs are: the last third of them, and at least
  one. Neighboring samples of one run are too alike to check each other. So one run alone confirms
  nothing.
- **When does a relationship "hold"?** Sampling misses events, so it needn't pass every trial. It has
  to pass 9 in 10 on the withheld runs, and the account prints the counts.
- **May a stride have exceptions?** It divides every difference that is cited for it. Up to 1 in 10
  of a file's differences may be left uncited, and the account says how many were. Otherwise one
  stray seek would hide a record size.

## Rules that must always hold
1. A stride that I'm shown divides every offset difference that is cited for it.
2. A stride that could be a buffer's size is never passed off as a record size.
3. I'm never told that a file is unused, however still its offset was.
4. I'm only told of a relationship that held on samples that played no part in finding it.
5. Every offset that the account quotes is in the trace, at the line that it names.
6. Watching doesn't harm the job: it isn't paused, and it isn't killed because a trace can't be saved.
7. A trace that I already have is never overwritten, and half a trace is never taken for a whole one.
