# A proposed account of the job

    run-1.jsonl  fitting   1 sample  `job` exited with code 0
    run-2.jsonl  withheld  1 sample  `job` exited with code 0

## The job

The samples don't support an account of this job. More runs, a larger input or a shorter `--every` would give more of them.

## Files that remain unexplained

    `/x/log.*`  open for writing, and never seen to move
    `parms.*`   open for reading, and never seen to move
    `index.*`   mapped into memory, where its use moves no offset
    `old.*`     not open in any sample

None of this shows that a file is unused. A job can use one without moving its offset, through pread, pwrite or a memory mapping, or can open, read and close it between two samples.
