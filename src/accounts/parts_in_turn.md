# A proposed account of the job

    run-1.jsonl  fitting   27 samples  `job` exited with code 0
    run-2.jsonl  withheld  27 samples  `job` exited with code 0

## The job

- `part.*` (80-byte records) is scanned from front to back.

## Offsets over time

This is run-2.jsonl, from left to right. A low bar is the start of a file, a full one is the furthest offset seen, and a gap means that it wasn't open.

    `part.*`  |  ▁▁▁▂▂▂▂▃▃▃▃▃▄▄▄▄▄▅▅▅▅▅▆▆▆▆▇▇▇▇▇█████▁▁▂▂▂▂▂▃▃▃▃▃▄▄▄▄▄▅▅▅▅▆▆▆▆▆|

## Each file

### `part.*`, open for reading

In run-2.jsonl, offsets from 0 to 1,200 were seen, in a file of up to 1,280 bytes.

**Steady scan:** the offset keeps moving forward.

Moves forward, to new ground: 24 of 24 in the fitting, and 24 of 24 withheld.

    trace        line     ms  `part.*`
    run-2.jsonl    20  16.00        80
    run-2.jsonl    21  17.00       160
    run-2.jsonl    22  18.00       240
    run-2.jsonl    23  19.00       320

**Stride of 80 bytes:** probably the size of a record, or of a few that are handled together.

Differences that it divides, away from the file's ends: 23 of 23 in the fitting, and 23 of 23 withheld.

    trace        lines  from   to  difference  strides
    run-1.jsonl  5-6      80  160          80        1
    run-1.jsonl  28-29   720  800          80        1
    run-2.jsonl  5-6      80  160          80        1
    run-2.jsonl  28-29   720  800          80        1
