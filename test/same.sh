#!/bin/sh
# Counts dated names as one file: for a real job, and then for runs that write many work files in
# turn. The first argument is the number of those in each run.
set -eu
here=$(dirname "$0")
. "$here/common.sh"

mkdir data
day=0
for count in 500 530 511 502 547 520; do
  day=$((day + 1))
  head -c $((120 * count)) /dev/zero > "data/orders.0$day.dat"
  expect_exit 0 "$PROGRAM" record --data data --traces nights python3 "$here/jobs.py" dated "0$day"
done

before=$(cat nights/* | cksum)
expect_exit 0 "$PROGRAM" sizes --same 'orders.*.dat' --same 'report.*.out' nights
expect_text out '`orders.*.dat`: 120-byte records'
expect_text out '  withheld: 72751 (547), 69160 (520)'
expect_text out '  as many records as `orders.*.dat`'

expect_exit 0 "$PROGRAM" explain --same 'orders.*.dat' --same 'report.*.out' nights
expect_text out '`report.*.out` (133-byte records'
expect_no_text out '`orders.0'
expect_no_text out '`report.0'
test "$(cat nights/* | cksum)" = "$before"

# One run reads 100 parts in turn, of which the last is empty.
for part in $(seq 100 198); do head -c $((80 * (10 + part % 7))) /dev/zero > "data/part.$part"; done
: > data/part.199
expect_exit 0 "$PROGRAM" record --data data --traces parts --runs 3 python3 "$here/jobs.py" parts
expect_exit 0 "$PROGRAM" explain --same 'part.*' parts
expect_text out '`part.*` (80-byte records) is scanned from front to back.'
expect_text out 'in a file of up to 1,280 bytes'

python3 "$here/traces.py" work_files many "${1:-30000}"
expect_exit 0 "$PROGRAM" explain --same 'work.*' many
expect_text out '`work.*` (70-byte records) is written from front to back.'
expect_no_text out 'opening'
