# A proposed account of the job

    run-1.jsonl  fitting   30 samples  `job` exited with code 0
    run-2.jsonl  withheld  30 samples  `job` exited with code 0

## The job

- `a.dat` (80-byte records) is gone through more than once, and moves while `b.dat` (120-byte records) is scanned.

## Offsets over time

This is run-2.jsonl, from left to right. A low bar is the start of a file, a full one is the furthest offset seen, and a gap means that it wasn't open.

    `a.dat`  |  ▁▁▂▂▃▃▃▄▄▅▅▅▅▆▆▇▇████▁▁▁▂▂▃▃▄▄▅▅▅▅▆▆▇▇▇████▁▁▂▂▃▃▄▄▅▅▅▅▅▆▆▇▇██|
    `b.dat`  |                              ▁▁▁▁▂▂▂▂▃▃▃▃▃▄▄▄▄▅▅▅▅▆▆▆▆▇▇▇▇▇████|

## Between the files

**Together:** `a.dat` moves all the while that `b.dat` advances.

Stretches in which both moved: 14 of 14 in the fitting, and 8 of 8 withheld.

    trace        line     ms  `b.dat`  `a.dat`
    run-2.jsonl    31  28.00     1800      640
    run-2.jsonl    32  29.00     1920      720
    run-2.jsonl    33  30.00     2040      800

## Each file

### `a.dat`, open for reading

In run-2.jsonl, offsets from 80 to 800 were seen, in a file of up to 800 bytes.

**Repeated scan:** it's gone through, rewound and gone through again.

Large steps back that were rewinds: 2 of 2 in the fitting, and 2 of 2 withheld.

    trace        line     ms  `a.dat`
    run-2.jsonl    22  19.00      720
    run-2.jsonl    23  20.00      800
    run-2.jsonl    24  21.00       80
    run-2.jsonl    25  22.00      160

**Stride of 80 bytes:** probably the size of a record, or of a few that are handled together.

Differences that it divides, away from the file's ends: 24 of 24 in the fitting, and 24 of 24 withheld.

    trace        lines  from   to  difference  strides
    run-1.jsonl  4-5      80  160          80        1
    run-1.jsonl  31-32   640  720          80        1
    run-2.jsonl  4-5      80  160          80        1
    run-2.jsonl  31-32   640  720          80        1

### `b.dat`, open for reading

In run-2.jsonl, offsets from 120 to 2,040 were seen, in a file of up to 2,040 bytes.

**Steady scan:** the offset keeps moving forward.

Moves forward, to new ground: 29 of 29 in the fitting, and 16 of 16 withheld.

    trace        line     ms  `b.dat`
    run-2.jsonl    31  28.00     1800
    run-2.jsonl    32  29.00     1920
    run-2.jsonl    33  30.00     2040

**Stride of 120 bytes:** probably the size of a record, or of a few that are handled together.

Differences that it divides, away from the file's ends: 28 of 28 in the fitting, and 15 of 15 withheld.

    trace        lines  from    to  difference  strides
    run-1.jsonl  4-5     120   240         120        1
    run-1.jsonl  31-32  3360  3480         120        1
    run-2.jsonl  17-18   120   240         120        1
    run-2.jsonl  31-32  1800  1920         120        1
