# A proposed account of the job

    run-1.jsonl  fitting   12 samples  `job` exited with code 0
    run-2.jsonl  fitting   12 samples  `job` exited with code 0
    run-3.jsonl  fitting   12 samples  `job` exited with code 0
    run-4.jsonl  fitting   12 samples  `job` exited with code 0
    run-5.jsonl  withheld  12 samples  `job` exited with code 0

This leaves out 2 patterns that the fitting suggested, and the withheld samples didn't confirm.

## The job

- `a` (80-byte records, by its sizes) is scanned from front to back.
- `b` (70-byte records) is scanned from front to back.
- `c` (90-byte records, by its sizes) is scanned from front to back.

## Offsets over time

This is run-5.jsonl, from left to right. A low bar is the start of a file, a full one is the furthest offset seen, and a gap means that it wasn't open.

    `a`  |     ▂▂▂▂▂▂▂▂▂▂▂▃▃▃▃▃▄▄▄▄▄▄▅▅▅▅▅▅▅▅▅▅▆▆▆▆▆▆▇▇▇▇▇▇▇▇▇▇███████████|
    `b`  |     ▂▂▂▂▂▂▃▃▃▃▃▃▃▃▃▃▄▄▄▄▄▄▅▅▅▅▅▅▅▅▅▅▆▆▆▆▆▆▆▆▆▆▆▇▇▇▇▇███████████|
    `c`  |     ▂▂▂▂▂▂▂▂▂▂▂▃▃▃▃▃▄▄▄▄▄▄▄▄▄▄▄▅▅▅▅▅▅▅▅▅▅▅▆▆▆▆▆▇▇▇▇▇▇▇▇▇▇▇█████|

## Each file

### `a`, open for reading

In run-5.jsonl, offsets from 12,288 to 73,728 were seen, in a file of up to 160,320 bytes.

**Steady scan:** the offset keeps moving forward.

Moves forward, to new ground: 44 of 44 in the fitting, and 11 of 11 withheld.

    trace        line     ms    `a`
    run-5.jsonl    11   7.00  49152
    run-5.jsonl    12   8.00  57344
    run-5.jsonl    13   9.00  61440
    run-5.jsonl    14  10.00  65536

**Stride of 4,096 bytes:** a possible buffer size, since it's a multiple of 512 bytes, as most buffers are.

Differences that it divides, away from the file's ends: 44 of 44 in the fitting, and 11 of 11 withheld.

    trace        lines   from     to  difference  strides
    run-1.jsonl  7-8    24576  28672        4096        1
    run-1.jsonl  15-16  65536  69632        4096        1
    run-2.jsonl  7-8    24576  28672        4096        1
    run-2.jsonl  15-16  77824  81920        4096        1
    run-3.jsonl  5-6     8192  12288        4096        1
    run-3.jsonl  15-16  69632  77824        8192        2
    run-4.jsonl  6-7    16384  20480        4096        1
    run-4.jsonl  15-16  69632  77824        8192        2
    run-5.jsonl  5-6    12288  16384        4096        1
    run-5.jsonl  15-16  69632  73728        4096        1

Its sizes suggest 80-byte records: see `shape sizes`.

### `b`, open for reading

In run-5.jsonl, offsets from 280 to 1,540 were seen, in a file of up to 7,560 bytes.

**Steady scan:** the offset keeps moving forward.

Moves forward, to new ground: 44 of 44 in the fitting, and 11 of 11 withheld.

    trace        line     ms   `b`
    run-5.jsonl    11   7.00  1050
    run-5.jsonl    12   8.00  1120
    run-5.jsonl    13   9.00  1330
    run-5.jsonl    14  10.00  1400

**Stride of 70 bytes:** probably the size of a record, or of a few that are handled together.

Differences that it divides, away from the file's ends: 44 of 44 in the fitting, and 11 of 11 withheld.

    trace        lines  from    to  difference  strides
    run-1.jsonl  5-6     280   350          70        1
    run-1.jsonl  15-16  1680  1820         140        2
    run-2.jsonl  5-6     140   210          70        1
    run-2.jsonl  15-16  1680  1820         140        2
    run-3.jsonl  8-9     770   840          70        1
    run-3.jsonl  15-16  1750  1890         140        2
    run-4.jsonl  6-7     350   420          70        1
    run-4.jsonl  15-16  1610  1820         210        3
    run-5.jsonl  6-7     420   490          70        1
    run-5.jsonl  15-16  1470  1540          70        1

### `c`, open for reading

In run-5.jsonl, offsets from 76 to 564 were seen, in a file of up to 3,065 bytes.

**Steady scan:** the offset keeps moving forward.

Moves forward, to new ground: 44 of 44 in the fitting, and 11 of 11 withheld.

    trace        line     ms  `c`
    run-5.jsonl    11   7.00  335
    run-5.jsonl    12   8.00  364
    run-5.jsonl    13   9.00  440
    run-5.jsonl    14  10.00  460

No common stride was confirmed.

Its sizes suggest 90-byte records: see `shape sizes`.
