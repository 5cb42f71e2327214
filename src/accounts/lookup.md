# A proposed account of the job

    run-1.jsonl  fitting   65 samples  `job` exited with code 0
    run-2.jsonl  withheld  65 samples  `job` exited with code 0

## The job

- Probably a lookup in `customers` (120-byte records) for every record of `orders` (80-byte records), as far as samples can tell.

## Offsets over time

This is run-2.jsonl, from left to right. A low bar is the start of a file, a full one is the furthest offset seen, and a gap means that it wasn't open.

    `customers`  | ▁▅▇▇▅▁▄▅▃█▃▄▃█▄▅▅▂▆██▆▂▄▄▃▇▂▃▁▇▃▂▇▃▄▄▂▆██▆▂▅▅▄█▃▄▃█▃▅▄▁▅▇▇▅▁▃▃▁|
    `orders`     | ▁▁▁▁▁▁▁▁▂▂▂▂▂▂▂▂▃▃▃▃▃▃▃▃▄▄▄▄▄▄▄▅▅▅▅▅▅▅▅▆▆▆▆▆▆▆▆▇▇▇▇▇▇▇▇████████|

## Between the files

**Lookup:** `customers` jumps whenever `orders` advances.

Advances that had a jump of their own: 63 of 63 in the fitting, and 63 of 63 withheld.

    trace        line     ms  `orders`  `customers`
    run-2.jsonl    35  32.00      2560         1080
    run-2.jsonl    36  33.00      2640         2760
    run-2.jsonl    37  34.00      2720         1680
    run-2.jsonl    38  35.00      2800         9480

## Each file

### `customers`, open for reading

In run-2.jsonl, offsets from 120 to 11,040 were seen, in a file of up to 12,000 bytes.

**Jumps:** the offset leaps both ways, as in lookups, or in rescans too quick to sample.

Stretches with large steps both ways: 8 of 8 in the fitting, and 8 of 8 withheld.

    trace        line     ms  `customers`
    run-2.jsonl    62  59.00         8880
    run-2.jsonl    63  60.00         5880
    run-2.jsonl    64  61.00          120
    run-2.jsonl    65  62.00         3240

**Stride of 120 bytes:** probably the size of a record, or of a few that are handled together.

Differences that it divides, away from the file's ends: 64 of 64 in the fitting, and 64 of 64 withheld.

    trace        lines   from    to  difference  strides
    run-1.jsonl  23-24  10080  9960        -120       -1
    run-1.jsonl  67-68   1200  7680        6480       54
    run-2.jsonl  23-24  10080  9960        -120       -1
    run-2.jsonl  67-68   1200  7680        6480       54

### `orders`, open for reading

In run-2.jsonl, offsets from 80 to 5,200 were seen, in a file of up to 5,280 bytes.

**Steady scan:** the offset keeps moving forward.

Moves forward, to new ground: 64 of 64 in the fitting, and 64 of 64 withheld.

    trace        line     ms  `orders`
    run-2.jsonl    66  63.00      5040
    run-2.jsonl    67  64.00      5120
    run-2.jsonl    68  65.00      5200

**Stride of 80 bytes:** probably the size of a record, or of a few that are handled together.

Differences that it divides, away from the file's ends: 64 of 64 in the fitting, and 64 of 64 withheld.

    trace        lines  from    to  difference  strides
    run-1.jsonl  4-5      80   160          80        1
    run-1.jsonl  67-68  5120  5200          80        1
    run-2.jsonl  4-5      80   160          80        1
    run-2.jsonl  67-68  5120  5200          80        1
