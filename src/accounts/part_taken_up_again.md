# A proposed account of the job

    run-1.jsonl  fitting   18 samples  `job` exited with code 0
    run-2.jsonl  withheld  18 samples  `job` exited with code 0

## The job

- `part.*` (80-byte records) is scanned from front to back.

## Offsets over time

This is run-2.jsonl, from left to right. A low bar is the start of a file, a full one is the furthest offset seen, and a gap means that it wasn't open.

    `part.*`  |    ▁▁▁▂▂▂▂▃▃▃▃▃▃▃▄▄▄▅▅▅▅▁▁▁▂▂▂▂▃▃▃▃▃▃▃▄▄▄▄▅▅▅▅▅▅▅▆▆▆▇▇▇▇▇▇▇████|

## Each file

### `part.*`, open for reading

In run-2.jsonl, offsets from 80 to 960 were seen, in a file of up to 1,040 bytes.

**Steady scan:** the offset keeps moving forward.

Moves forward, to new ground: 16 of 16 in the fitting, and 16 of 16 withheld.

    trace        line     ms  `part.*`
    run-2.jsonl    19  16.00       800
    run-2.jsonl    20  17.00       880
    run-2.jsonl    21  18.00       960

**Stride of 80 bytes:** probably the size of a record, or of a few that are handled together.

Differences that it divides, away from the file's ends: 16 of 16 in the fitting, and 16 of 16 withheld.

    trace        lines  from   to  difference  strides
    run-1.jsonl  4-5      80  160          80        1
    run-1.jsonl  20-21   880  960          80        1
    run-2.jsonl  4-5      80  160          80        1
    run-2.jsonl  20-21   880  960          80        1
