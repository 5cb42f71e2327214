# A proposed account of the job

    run-1.jsonl  fitting   88 samples  `job` exited with code 0
    run-2.jsonl  withheld  88 samples  `job` exited with code 0

## The job

- Probably a nested loop: `prices` (40-byte records) is gone through again for every record of `orders` (80-byte records).

## Offsets over time

This is run-2.jsonl, from left to right. A low bar is the start of a file, a full one is the furthest offset seen, and a gap means that it wasn't open.

    `orders`  | ▁▁▁▁▁▁▂▂▂▂▂▃▃▃▃▃▃▃▃▃▃▃▃▄▄▄▄▄▄▅▅▅▅▅▅▆▆▆▆▆▆▆▆▆▆▆▇▇▇▇▇▇███████████|
    `prices`  | ▃▄▅▇██▃▄▆▇█▂▃▄▆▇█▂▃▅▆▇█▂▄▅▆██▂▄▅▇██▃▄▅▇█▂▃▄▆▇█▂▃▅▆▇█▂▃▅▆██▂▄▅▆█|

## Between the files

**Rewind:** `prices` goes back to its start whenever `orders` advances.

Advances that had a rewind of their own: 8 of 8 in the fitting, and 8 of 8 withheld.

    trace        line     ms  `orders`  `prices`
    run-2.jsonl    60  57.00       640        40
    run-2.jsonl    68  65.00       720        40
    run-2.jsonl    74  71.00       720       280
    run-2.jsonl    75  72.00       720       320
    run-2.jsonl    76  73.00       800        40
    run-2.jsonl    77  74.00       800        80
    run-2.jsonl    84  81.00       880        40

## Each file

### `orders`, open for reading

In run-2.jsonl, offsets from 80 to 880 were seen, in a file of up to 960 bytes.

**Steady scan:** the offset keeps moving forward.

Moves forward, to new ground: 10 of 10 in the fitting, and 10 of 10 withheld.

    trace        line     ms  `orders`
    run-2.jsonl    52  49.00       560
    run-2.jsonl    60  57.00       640
    run-2.jsonl    68  65.00       720
    run-2.jsonl    76  73.00       800

**Stride of 80 bytes:** probably the size of a record, or of a few that are handled together.

Differences that it divides, away from the file's ends: 10 of 10 in the fitting, and 10 of 10 withheld.

    trace        lines  from   to  difference  strides
    run-1.jsonl  4-12     80  160          80        1
    run-1.jsonl  76-84   800  880          80        1
    run-2.jsonl  4-12     80  160          80        1
    run-2.jsonl  76-84   800  880          80        1

### `prices`, open for reading

In run-2.jsonl, offsets from 40 to 320 were seen, in a file of up to 360 bytes.

**Repeated scan:** it's gone through, rewound and gone through again.

Large steps back that were rewinds: 10 of 10 in the fitting, and 10 of 10 withheld.

    trace        line     ms  `prices`
    run-2.jsonl    66  63.00       280
    run-2.jsonl    67  64.00       320
    run-2.jsonl    68  65.00        40
    run-2.jsonl    69  66.00        80

**Stride of 40 bytes:** probably the size of a record, or of a few that are handled together.

Differences that it divides, away from the file's ends: 87 of 87 in the fitting, and 87 of 87 withheld.

    trace        lines  from   to  difference  strides
    run-1.jsonl  4-5      40   80          40        1
    run-1.jsonl  90-91   280  320          40        1
    run-2.jsonl  4-5      40   80          40        1
    run-2.jsonl  90-91   280  320          40        1
