# A proposed account of the job

    run-1.jsonl  fitting   24 samples  `job` exited with code 0
    run-2.jsonl  withheld  24 samples  `job` exited with code 0

## The job

- `a` (reading) is read before `a` (writing) is written, as in a sort or a summary.
- `a` (writing) is written from front to back.
- `a` (reading) is scanned from back to front.

## Offsets over time

This is run-2.jsonl, from left to right. A low bar is the start of a file, a full one is the furthest offset seen, and a gap means that it wasn't open.

    `a` (reading)  |   █████▇▇▇▇▇▆▆▆▅▅▅▅▅▄▄▄▃▃▃▃▃▂▂▂▁▁▁                             |
    `a` (writing)  |                                   ▁▁▂▂▂▃▃▃▃▃▄▄▄▅▅▅▅▅▆▆▆▇▇▇▇▇███|

## Between the files

**Order:** `a` (writing) doesn't start to move until `a` (reading) has finished.

Runs in that order: 1 of 1 in the fitting, and 1 of 1 withheld.

    trace        line     ms  `a` (reading)  `a` (writing)
    run-2.jsonl    14  11.00            512              -
    run-2.jsonl    15  12.00            256              -
    run-2.jsonl    16  13.00              -            600
    run-2.jsonl    17  14.00              -           1200

## Each file

### `a`, open for reading

In run-2.jsonl, offsets from 256 to 3,072 were seen, in a file of up to 3,328 bytes.

**Backward scan:** the offset keeps moving backward.

Moves backward, to new ground: 11 of 11 in the fitting, and 11 of 11 withheld.

    trace        line     ms  `a` (reading)
    run-2.jsonl    10   7.00           1536
    run-2.jsonl    11   8.00           1280
    run-2.jsonl    12   9.00           1024
    run-2.jsonl    13  10.00            768

**Stride of 256 bytes:** a possible buffer size, since it's a power of two, so it may just be a factor of a buffer's size.

Differences that it divides, away from the file's ends: 11 of 11 in the fitting, and 11 of 11 withheld.

    trace        lines  from    to  difference  strides
    run-1.jsonl  4-5    3072  2816        -256       -1
    run-1.jsonl  14-15   512   256        -256       -1
    run-2.jsonl  4-5    3072  2816        -256       -1
    run-2.jsonl  14-15   512   256        -256       -1

### `a`, open for writing

In run-2.jsonl, offsets from 600 to 7,200 were seen, in a file of up to 7,200 bytes.

**Steady scan:** the offset keeps moving forward.

Moves forward, to new ground: 11 of 11 in the fitting, and 11 of 11 withheld.

    trace        line     ms  `a` (writing)
    run-2.jsonl    22  19.00           4200
    run-2.jsonl    23  20.00           4800
    run-2.jsonl    24  21.00           5400
    run-2.jsonl    25  22.00           6000

**Stride of 600 bytes:** a possible buffer size, since it's large enough to be a buffer, or a block of smaller records.

Differences that it divides, away from the file's ends: 10 of 10 in the fitting, and 10 of 10 withheld.

    trace        lines  from    to  difference  strides
    run-1.jsonl  16-17   600  1200         600        1
    run-1.jsonl  25-26  6000  6600         600        1
    run-2.jsonl  16-17   600  1200         600        1
    run-2.jsonl  25-26  6000  6600         600        1
