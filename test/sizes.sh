#!/bin/sh
# Finds record lengths from sizes: for a real job that works through buffers, and then for a folder
# of many files. The first argument is the number of those.
set -eu
here=$(dirname "$0")
. "$here/common.sh"

mkdir data
for count in 500 530 511 502 547 520; do
  head -c $((120 * count)) /dev/zero > data/customers.dat
  expect_exit 0 "$PROGRAM" record --data data --traces nights python3 "$here/jobs.py" labels
done

expect_exit 0 "$PROGRAM" sizes nights
expect_text out '`customers.dat`: 120-byte records'
expect_text out '`labels.out`: 133-byte records, and 50 bytes more'
expect_text out '  withheld: 72801 (547), 69210 (520)'
expect_text out '  as many records as `customers.dat`'

expect_exit 0 "$PROGRAM" explain nights
expect_text out '`labels.out` (133-byte records, by its sizes)'
expect_text out '**Stride of 4,096 bytes:** a possible buffer size'
expect_text out 'Its sizes suggest 120-byte records: see `shape sizes`.'

# Every file has records, and only the last two match, so each is compared with all before it.
python3 "$here/traces.py" unmatched_files many "${1:-10000}"
expect_exit 0 "$PROGRAM" sizes many
expect_text out '  as many records as `y`, plus 2'
test "$(grep -c ': 80-byte records$' out)" = "${1:-10000}"
test "$(grep -c 'as many' out)" = 1
