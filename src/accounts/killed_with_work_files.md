# A proposed account of the job

    run-1.jsonl  fitting   4 samples  `job` exited with code 0
    run-2.jsonl  withheld  4 samples  `job` was killed by signal 9

In 2 samples of run-2.jsonl, the system hid some of the job's files.

## The job

The samples don't support an account of this job. More runs, a larger input or a shorter `--every` would give more of them.

## Files that remain unexplained

    `/work/`  6 files open here, and seen to move 6 times
    `codes`   not open in any sample

None of this shows that a file is unused. A job can use one without moving its offset, through pread, pwrite or a memory mapping, or can open, read and close it between two samples.
