# A proposed account of the job

    run-1.jsonl  fitting   12 samples  `job` exited with code 0
    run-2.jsonl  withheld  12 samples  `job` exited with code 0

## The job

The samples don't support an account of this job. More runs, a larger input or a shorter `--every` would give more of them.

## Files that remain unexplained

    `part.*`  open for reading, and never seen to move

None of this shows that a file is unused. A job can use one without moving its offset, through pread, pwrite or a memory mapping, or can open, read and close it between two samples.
