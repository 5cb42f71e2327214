# A proposed account of the job

    run-1.jsonl  fitting   12 samples  `job` exited with code 0
    run-2.jsonl  withheld  12 samples  `job` exited with code 0

## The job

- `out` (300-byte records) is written from front to back.

## Offsets over time

This is run-2.jsonl, from left to right. A low bar is the start of a file, a full one is the furthest offset seen, and a gap means that it wasn't open.

    `out`  |     ▂▂▂▂▂▂▂▂▂▂▂▃▃▃▃▃▄▄▄▄▄▄▄▄▄▄▄▅▅▅▅▅▆▆▆▆▆▆▆▆▆▆▆▇▇▇▇▇███████████|

## Each file

### `out`, open for writing

In run-2.jsonl, offsets from 900 to 6,000 were seen, in a file of up to 6,000 bytes.

**Steady scan:** the offset keeps moving forward.

Moves forward, to new ground: 11 of 11 in the fitting, and 11 of 11 withheld.

    trace        line     ms  `out`
    run-2.jsonl     9   7.00   3900
    run-2.jsonl    10   8.00   4200
    run-2.jsonl    11   9.00   4500
    run-2.jsonl    12  10.00   5400

**Stride of 300 bytes:** probably the size of a record, or of a few that are handled together.

Differences that it divides, away from the file's ends: 10 of 10 in the fitting, and 10 of 10 withheld.

    trace        lines  from    to  difference  strides
    run-1.jsonl  5-6    2400  3000         600        2
    run-1.jsonl  12-13  7800  8700         900        3
    run-2.jsonl  3-4     900  1200         300        1
    run-2.jsonl  12-13  5400  5700         300        1
