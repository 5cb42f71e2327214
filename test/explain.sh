#!/bin/sh
# Records real jobs whose shapes are known, and checks the account of each.
set -eu
here=$(dirname "$0")
. "$here/common.sh"

make_data() { python3 "$here/jobs.py" make; }

explain python3 "$here/jobs.py" merge
expect_text out 'Probably a merge or a match of 2 sorted files'
expect_text out '`merged.out` (80-byte records) is written as the job reads `north.dat` and `south.dat`'

explain python3 "$here/jobs.py" lookup
expect_text out 'a lookup in `customers.dat` (120-byte records) for every record of `orders.dat` (80-'
expect_text out '`invoices.out` (133-byte records) is written as the job reads `orders.dat`'
expect_text out 'Offsets fall 50 bytes past'

explain python3 "$here/jobs.py" nested
expect_text out 'a nested loop: `prices.dat` (36-byte records) is gone through again for every record'

explain python3 "$here/jobs.py" buffered
expect_text out '**Stride of 4,096 bytes:** a possible buffer size'
expect_no_text out '-byte records'

explain python3 "$here/jobs.py" spool
expect_text out '**Stride of 300 bytes:** a possible buffer size'
expect_text out 'in a file of up to 700,070 bytes'
expect_no_text out '-byte records'

explain python3 "$here/jobs.py" still
expect_text out 'open for reading, and never seen to move'
expect_text out 'mapped into memory'
expect_text out 'None of this shows that a file is unused'
expect_no_text out '**'
