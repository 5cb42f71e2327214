# A proposed account of the job

    run-1.jsonl  fitting   32 samples  `job` exited with code 0
    run-2.jsonl  withheld  32 samples  `job` exited with code 0

## The job

- `out` (133-byte records) is written as the job reads `orders.dat`.

## Offsets over time

This is run-2.jsonl, from left to right. A low bar is the start of a file, a full one is the furthest offset seen, and a gap means that it wasn't open.

    `orders.dat`  |  ▅▅██▁▁▁▁▁▁▂▂▂▂▂▂▂▂▃▃▃▃▃▃▃▃▄▄▄▄▄▄▅▅▅▅▅▅▅▅▆▆▆▆▆▆▆▆▇▇▇▇▇▇▇▇██████|
    `out`         |      ▁▁▁▁▁▁▂▂▂▂▂▂▂▂▃▃▃▃▃▃▃▃▄▄▄▄▄▄▅▅▅▅▅▅▅▅▆▆▆▆▆▆▆▆▇▇▇▇▇▇▇▇██████|

## Between the files

**Together:** `out` moves all the while that `orders.dat` advances.

Stretches in which both moved: 14 of 15 in the fitting, and 14 of 15 withheld.

    trace        line     ms  `orders.dat`  `out`
    run-2.jsonl    20  17.00          1200   1995
    run-2.jsonl    21  18.00          1280   2128
    run-2.jsonl    22  19.00          1360   2261
    run-2.jsonl    23  20.00          1440   2394

**Pace:** `out` goes about 1.7 bytes for each byte of `orders.dat`.

Stretches within a fifth of that pace: 14 of 15 in the fitting, and 14 of 15 withheld.

## Each file

### `orders.dat`, open for reading

In run-2.jsonl, offsets from 80 to 2,400 were seen, in a file of up to 2,400 bytes.

**Steady scan:** the offset keeps moving forward.

Moves forward, to new ground: 30 of 31 in the fitting, and 30 of 31 withheld.

    trace        line     ms  `orders.dat`
    run-2.jsonl    19  16.00          1120
    run-2.jsonl    20  17.00          1200
    run-2.jsonl    21  18.00          1280
    run-2.jsonl    22  19.00          1360

**Stride of 80 bytes:** probably the size of a record, or of a few that are handled together.

Differences that it divides, away from the file's ends: 28 of 28 in the fitting, and 28 of 28 withheld.

    trace        lines  from    to  difference  strides
    run-1.jsonl  6-7      80   160          80        1
    run-1.jsonl  33-34  2240  2320          80        1
    run-2.jsonl  6-7      80   160          80        1
    run-2.jsonl  33-34  2240  2320          80        1

### `out`, open for writing

In run-2.jsonl, offsets from 133 to 3,990 were seen, in a file of up to 3,990 bytes.

**Steady scan:** the offset keeps moving forward.

Moves forward, to new ground: 29 of 29 in the fitting, and 29 of 29 withheld.

    trace        line     ms  `out`
    run-2.jsonl    20  17.00   1995
    run-2.jsonl    21  18.00   2128
    run-2.jsonl    22  19.00   2261
    run-2.jsonl    23  20.00   2394

**Stride of 133 bytes:** probably the size of a record, or of a few that are handled together.

Differences that it divides, away from the file's ends: 28 of 28 in the fitting, and 28 of 28 withheld.

    trace        lines  from    to  difference  strides
    run-1.jsonl  6-7     133   266         133        1
    run-1.jsonl  33-34  3724  3857         133        1
    run-2.jsonl  6-7     133   266         133        1
    run-2.jsonl  33-34  3724  3857         133        1
