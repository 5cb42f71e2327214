# A proposed account of the job

    run-1.jsonl  fitting   36 samples  `job` exited with code 0
    run-2.jsonl  withheld  36 samples  `job` exited with code 0

## The job

- `part.*` (80-byte records) is gone through more than once, and moves while `b` (120-byte records) is scanned.

## Offsets over time

This is run-2.jsonl, from left to right. A low bar is the start of a file, a full one is the furthest offset seen, and a gap means that it wasn't open.

    `b`       |  ▁▁▁▁▁▁▁▂▂▂▂▂▂▂▃▃▃▃▃▃▃▃▃▄▄▄▄▄▄▄▅▅▅▅▅▅▅▅▅▆▆▆▆▆▆▆▇▇▇▇▇▇▇▇▇███████|
    `part.*`  |  ▁▁▁▂▂▂▂▃▃▃▄▄▄▄▅▅▅▅▅▆▆▇▇▇▇▇██████▁▁▁▂▂▂▂▃▃▃▄▄▄▄▅▅▅▅▅▆▆▇▇▇▇▇████|

## Between the files

**Together:** `part.*` moves all the while that `b` advances.

Stretches in which both moved: 17 of 17 in the fitting, and 17 of 17 withheld.

    trace        line     ms   `b`  `part.*`
    run-2.jsonl    36  31.00  3720      1200
    run-2.jsonl    37  32.00  3840      1280
    run-2.jsonl    38  33.00  3960      1360
    run-2.jsonl    39  34.00  4080      1440

## Each file

### `b`, open for reading

In run-2.jsonl, offsets from 120 to 4,320 were seen, in a file of up to 4,440 bytes.

**Steady scan:** the offset keeps moving forward.

Moves forward, to new ground: 35 of 35 in the fitting, and 35 of 35 withheld.

    trace        line     ms   `b`
    run-2.jsonl    36  31.00  3720
    run-2.jsonl    37  32.00  3840
    run-2.jsonl    38  33.00  3960
    run-2.jsonl    39  34.00  4080

**Stride of 120 bytes:** probably the size of a record, or of a few that are handled together.

Differences that it divides, away from the file's ends: 35 of 35 in the fitting, and 35 of 35 withheld.

    trace        lines  from    to  difference  strides
    run-1.jsonl  6-7     120   240         120        1
    run-1.jsonl  40-41  4200  4320         120        1
    run-2.jsonl  6-7     120   240         120        1
    run-2.jsonl  40-41  4200  4320         120        1

### `part.*`, open for reading

In run-2.jsonl, offsets from 80 to 1,600 were seen, in a file of up to 1,680 bytes.

**Repeated scan:** it's gone through, rewound and gone through again.

Large steps back that were rewinds: 3 of 3 in the fitting, and 3 of 3 withheld.

    trace        line     ms  `part.*`
    run-2.jsonl    16  11.00       960
    run-2.jsonl    17  12.00      1040
    run-2.jsonl    30  25.00       640
    run-2.jsonl    31  26.00       720

**Stride of 80 bytes:** probably the size of a record, or of a few that are handled together.

Differences that it divides, away from the file's ends: 33 of 33 in the fitting, and 33 of 33 withheld.

    trace        lines  from    to  difference  strides
    run-1.jsonl  6-7      80   160          80        1
    run-1.jsonl  40-41  1520  1600          80        1
    run-2.jsonl  6-7      80   160          80        1
    run-2.jsonl  40-41  1520  1600          80        1
