# A proposed account of the job

    run-1.jsonl  fitting   31 samples  `job` exited with code 0
    run-2.jsonl  withheld  31 samples  `job` exited with code 0

## The job

- Probably a merge or a match of 2 sorted files: `a.dat` (80-byte records) and `b.dat` (120-byte records) are scanned side by side. Offsets can't show that they're sorted, so they may just be paired by position.

## Offsets over time

This is run-2.jsonl, from left to right. A low bar is the start of a file, a full one is the furthest offset seen, and a gap means that it wasn't open.

    `a.dat`  |  ██▁▁▁▁▁▁▂▂▂▂▂▂▂▂▂▃▃▃▃▃▃▃▃▄▄▄▄▄▄▅▅▅▅▅▅▅▅▆▆▆▆▆▆▆▆▆▇▇▇▇▇▇▇▇██████|
    `b.dat`  |    ▁▁▁▁▁▁▂▂▂▂▂▂▂▂▂▃▃▃▃▃▃▃▃▄▄▄▄▄▄▅▅▅▅▅▅▅▅▆▆▆▆▆▆▆▆▆▇▇▇▇▇▇▇▇██████|

## Between the files

**Together:** `b.dat` moves all the while that `a.dat` advances.

Stretches in which both moved: 15 of 15 in the fitting, and 15 of 15 withheld.

    trace        line     ms  `a.dat`  `b.dat`
    run-2.jsonl    18  15.00     1120     1680
    run-2.jsonl    19  16.00     1200     1800
    run-2.jsonl    20  17.00     1280     1920
    run-2.jsonl    21  18.00     1360     2040

**Pace:** `b.dat` goes about 1.5 bytes for each byte of `a.dat`.

Stretches within a fifth of that pace: 14 of 15 in the fitting, and 14 of 15 withheld.

## Each file

### `a.dat`, open for reading

In run-2.jsonl, offsets from 80 to 2,400 were seen, in a file of up to 2,400 bytes.

**Steady scan:** the offset keeps moving forward.

Moves forward, to new ground: 29 of 30 in the fitting, and 29 of 30 withheld.

    trace        line     ms  `a.dat`
    run-2.jsonl    19  16.00     1200
    run-2.jsonl    20  17.00     1280
    run-2.jsonl    21  18.00     1360
    run-2.jsonl    22  19.00     1440

**Stride of 80 bytes:** probably the size of a record, or of a few that are handled together.

Differences that it divides, away from the file's ends: 28 of 28 in the fitting, and 28 of 28 withheld.

    trace        lines  from    to  difference  strides
    run-1.jsonl  5-6      80   160          80        1
    run-1.jsonl  32-33  2240  2320          80        1
    run-2.jsonl  5-6      80   160          80        1
    run-2.jsonl  32-33  2240  2320          80        1

### `b.dat`, open for reading

In run-2.jsonl, offsets from 120 to 3,600 were seen, in a file of up to 3,600 bytes.

**Steady scan:** the offset keeps moving forward.

Moves forward, to new ground: 29 of 29 in the fitting, and 29 of 29 withheld.

    trace        line     ms  `b.dat`
    run-2.jsonl    19  16.00     1800
    run-2.jsonl    20  17.00     1920
    run-2.jsonl    21  18.00     2040
    run-2.jsonl    22  19.00     2160

**Stride of 120 bytes:** probably the size of a record, or of a few that are handled together.

Differences that it divides, away from the file's ends: 28 of 28 in the fitting, and 28 of 28 withheld.

    trace        lines  from    to  difference  strides
    run-1.jsonl  5-6     120   240         120        1
    run-1.jsonl  32-33  3360  3480         120        1
    run-2.jsonl  5-6     120   240         120        1
    run-2.jsonl  32-33  3360  3480         120        1
