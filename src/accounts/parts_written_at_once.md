# A proposed account of the job

    run-1.jsonl  fitting   20 samples  `job` exited with code 0
    run-2.jsonl  withheld  20 samples  `job` exited with code 0

## The job

- `part.*` (70-byte records) is written from front to back.
- `part.*` (opening 2) (333-byte records) is written from front to back.

## Offsets over time

This is run-2.jsonl, from left to right. A low bar is the start of a file, a full one is the furthest offset seen, and a gap means that it wasn't open.

    `part.*`              |   ▁▁▁▁▁▁▁▂▂▂▂▂▂▃▃▃▃▃▃▃▃▃▃▄▄▄▄▄▄▅▅▅▅▅▅▅▅▅▅▆▆▆▆▆▆▇▇▇▇▇▇▇▇▇▇██████|
    `part.*` (opening 2)  |   ▁▁▁▁▁▁▁▂▂▂▂▂▂▃▃▃▃▃▃▃▃▃▃▄▄▄▄▄▄▅▅▅▅▅▅▅▅▅▅▆▆▆▆▆▆▇▇▇▇▇▇▇▇▇▇██████|

## Between the files

**Together:** `part.*` (opening 2) moves all the while that `part.*` advances.

Stretches in which both moved: 9 of 9 in the fitting, and 9 of 9 withheld.

    trace        line     ms  `part.*`  `part.*` (opening 2)
    run-2.jsonl    18  15.00      1050                  4995
    run-2.jsonl    19  16.00      1120                  5328
    run-2.jsonl    20  17.00      1190                  5661
    run-2.jsonl    21  18.00      1260                  5994

**Pace:** `part.*` (opening 2) goes about 4.8 bytes for each byte of `part.*`.

Stretches within a fifth of that pace: 9 of 9 in the fitting, and 9 of 9 withheld.

## Each file

### `part.*`, open for writing

In run-2.jsonl, offsets from 70 to 1,400 were seen, in a file of up to 1,540 bytes.

**Steady scan:** the offset keeps moving forward.

Moves forward, to new ground: 19 of 19 in the fitting, and 19 of 19 withheld.

    trace        line     ms  `part.*`
    run-2.jsonl    18  15.00      1050
    run-2.jsonl    19  16.00      1120
    run-2.jsonl    20  17.00      1190
    run-2.jsonl    21  18.00      1260

**Stride of 70 bytes:** probably the size of a record, or of a few that are handled together.

Differences that it divides, away from the file's ends: 18 of 18 in the fitting, and 18 of 18 withheld.

    trace        lines  from    to  difference  strides
    run-1.jsonl  4-5      70   140          70        1
    run-1.jsonl  21-22  1260  1330          70        1
    run-2.jsonl  4-5      70   140          70        1
    run-2.jsonl  21-22  1260  1330          70        1

### `part.*` (opening 2), open for writing

In run-2.jsonl, offsets from 333 to 6,660 were seen, in a file of up to 7,326 bytes.

**Steady scan:** the offset keeps moving forward.

Moves forward, to new ground: 19 of 19 in the fitting, and 19 of 19 withheld.

    trace        line     ms  `part.*` (opening 2)
    run-2.jsonl    18  15.00                  4995
    run-2.jsonl    19  16.00                  5328
    run-2.jsonl    20  17.00                  5661
    run-2.jsonl    21  18.00                  5994

**Stride of 333 bytes:** probably the size of a record, or of a few that are handled together.

Differences that it divides, away from the file's ends: 18 of 18 in the fitting, and 18 of 18 withheld.

    trace        lines  from    to  difference  strides
    run-1.jsonl  4-5     333   666         333        1
    run-1.jsonl  21-22  5994  6327         333        1
    run-2.jsonl  4-5     333   666         333        1
    run-2.jsonl  21-22  5994  6327         333        1
