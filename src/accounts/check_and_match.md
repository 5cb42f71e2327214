# A proposed account of the job

    run-1.jsonl  fitting   40 samples  `job` exited with code 0
    run-2.jsonl  withheld  40 samples  `job` exited with code 0

## The job

- `a.dat` (80-byte records) is gone through more than once, and moves while `b.dat` (120-byte records) is scanned.

## Offsets over time

This is run-2.jsonl, from left to right. A low bar is the start of a file, a full one is the furthest offset seen, and a gap means that it wasn't open.

    `a.dat`  |  ▁▁▁▂▂▂▃▃▃▃▃▄▄▄▅▅▅▅▅▆▆▆▇▇▇▇▇█████▁▁▁▂▂▂▃▃▃▃▃▄▄▄▅▅▅▅▅▆▆▆▇▇▇▇▇███|
    `b.dat`  |                                  ▁▁▁▂▂▂▃▃▃▃▃▄▄▄▅▅▅▅▅▆▆▆▇▇▇▇▇███|

## Between the files

**Together:** `a.dat` moves all the while that `b.dat` advances.

Stretches in which both moved: 9 of 9 in the fitting, and 9 of 9 withheld.

    trace        line     ms  `b.dat`  `a.dat`
    run-2.jsonl    38  35.00     1800     1200
    run-2.jsonl    39  36.00     1920     1280
    run-2.jsonl    40  37.00     2040     1360
    run-2.jsonl    41  38.00     2160     1440

## Each file

### `a.dat`, open for reading

In run-2.jsonl, offsets from 80 to 1,600 were seen, in a file of up to 1,600 bytes.

**Repeated scan:** it's gone through, rewound and gone through again.

Large steps back that were rewinds: 1 of 1 in the fitting, and 1 of 1 withheld.

    trace        line     ms  `a.dat`
    run-2.jsonl    22  19.00     1520
    run-2.jsonl    23  20.00     1600
    run-2.jsonl    24  21.00       80
    run-2.jsonl    25  22.00      160

**Stride of 80 bytes:** probably the size of a record, or of a few that are handled together.

Differences that it divides, away from the file's ends: 36 of 36 in the fitting, and 36 of 36 withheld.

    trace        lines  from    to  difference  strides
    run-1.jsonl  4-5      80   160          80        1
    run-1.jsonl  41-42  1440  1520          80        1
    run-2.jsonl  4-5      80   160          80        1
    run-2.jsonl  41-42  1440  1520          80        1

### `b.dat`, open for reading

In run-2.jsonl, offsets from 120 to 2,400 were seen, in a file of up to 2,400 bytes.

**Steady scan:** the offset keeps moving forward.

Moves forward, to new ground: 19 of 19 in the fitting, and 19 of 19 withheld.

    trace        line     ms  `b.dat`
    run-2.jsonl    38  35.00     1800
    run-2.jsonl    39  36.00     1920
    run-2.jsonl    40  37.00     2040
    run-2.jsonl    41  38.00     2160

**Stride of 120 bytes:** probably the size of a record, or of a few that are handled together.

Differences that it divides, away from the file's ends: 18 of 18 in the fitting, and 18 of 18 withheld.

    trace        lines  from    to  difference  strides
    run-1.jsonl  24-25   120   240         120        1
    run-1.jsonl  41-42  2160  2280         120        1
    run-2.jsonl  24-25   120   240         120        1
    run-2.jsonl  41-42  2160  2280         120        1
