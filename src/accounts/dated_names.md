# A proposed account of the job

    run-1.jsonl  fitting   17 samples  `job orders.01.dat` exited with code 0
    run-2.jsonl  withheld  17 samples  `job orders.02.dat` exited with code 0

## The job

- `report.*.out` (133-byte records) is written as the job reads `orders.*.dat`.

## Offsets over time

This is run-2.jsonl, from left to right. A low bar is the start of a file, a full one is the furthest offset seen, and a gap means that it wasn't open.

    `orders.*.dat`  |    ▁▁▁▁▁▁▁▂▂▂▂▂▂▂▂▃▃▃▃▃▃▃▄▄▄▄▄▄▄▄▅▅▅▅▅▅▅▆▆▆▆▆▆▆▆▇▇▇▇▇▇▇████████|
    `report.*.out`  |    ▁▁▁▁▁▁▁▂▂▂▂▂▂▂▂▃▃▃▃▃▃▃▄▄▄▄▄▄▄▄▅▅▅▅▅▅▅▆▆▆▆▆▆▆▆▇▇▇▇▇▇▇████████|

## Between the files

**Together:** `report.*.out` moves all the while that `orders.*.dat` advances.

Stretches in which both moved: 8 of 8 in the fitting, and 8 of 8 withheld.

    trace        line     ms  `orders.*.dat`  `report.*.out`
    run-2.jsonl    18  15.00            1200            1995
    run-2.jsonl    19  16.00            1280            2128
    run-2.jsonl    20  17.00            1360            2261

**Pace:** `report.*.out` goes about 1.7 bytes for each byte of `orders.*.dat`.

Stretches within a fifth of that pace: 8 of 8 in the fitting, and 8 of 8 withheld.

## Each file

### `orders.*.dat`, open for reading

In run-2.jsonl, offsets from 80 to 1,360 were seen, in a file of up to 1,760 bytes.

**Steady scan:** the offset keeps moving forward.

Moves forward, to new ground: 16 of 16 in the fitting, and 16 of 16 withheld.

    trace        line     ms  `orders.*.dat`
    run-2.jsonl    18  15.00            1200
    run-2.jsonl    19  16.00            1280
    run-2.jsonl    20  17.00            1360

**Stride of 80 bytes:** probably the size of a record, or of a few that are handled together.

Differences that it divides, away from the file's ends: 16 of 16 in the fitting, and 16 of 16 withheld.

    trace        lines  from    to  difference  strides
    run-1.jsonl  4-5      80   160          80        1
    run-1.jsonl  19-20  1280  1360          80        1
    run-2.jsonl  4-5      80   160          80        1
    run-2.jsonl  19-20  1280  1360          80        1

### `report.*.out`, open for writing

In run-2.jsonl, offsets from 133 to 2,261 were seen, in a file of up to 2,926 bytes.

**Steady scan:** the offset keeps moving forward.

Moves forward, to new ground: 16 of 16 in the fitting, and 16 of 16 withheld.

    trace        line     ms  `report.*.out`
    run-2.jsonl    18  15.00            1995
    run-2.jsonl    19  16.00            2128
    run-2.jsonl    20  17.00            2261

**Stride of 133 bytes:** probably the size of a record, or of a few that are handled together.

Differences that it divides, away from the file's ends: 15 of 15 in the fitting, and 15 of 15 withheld.

    trace        lines  from    to  difference  strides
    run-1.jsonl  4-5     133   266         133        1
    run-1.jsonl  18-19  1995  2128         133        1
    run-2.jsonl  4-5     133   266         133        1
    run-2.jsonl  18-19  1995  2128         133        1
