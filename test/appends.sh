#!/bin/sh
# Records real jobs that append to a report, and checks the account of each.
set -eu
here=$(dirname "$0")
. "$here/common.sh"

make_data() {
  mkdir -p data
  seq -f '%09.0f' 1 200 > data/orders.dat
}

expect_steady_report() {
  grep -q '^- `report.out`.* is written \(from front to back\|as the job reads `orders.dat`\)' out ||
    { echo "the report isn't written in order: $(cat out)"; exit 1; }
  expect_no_text out jumps
  expect_no_text out Jumps
}

# The report is opened afresh for each line.
explain sh -c '
  : > data/report.out
  while read id; do
    (sleep 0.003; echo "$id billed"; sleep 0.003) >> data/report.out
  done < data/orders.dat'
expect_steady_report

explain sh -c '
  : > data/report.out
  for id in $(seq 200); do
    (sleep 0.003; echo "0123456789 billed"; sleep 0.003) >> data/report.out
  done'
expect_steady_report

for access in O_WRONLY O_RDWR; do
  explain python3 "$here/jobs.py" append $access
  expect_steady_report
done

# An output that really seeks still jumps, even if its writes go to the end.
for mode in r+b a+b; do
  explain python3 "$here/jobs.py" scatter $mode
  expect_text out 'is used out of order'
done
