#!/bin/sh
# Finds record lengths from sizes: for a real job that works through buffers, and then for a folder
# of many files. The first argument is the number of those.
set -eu
here=$(dirname "$0")
. "$here/common.sh"

mkdir data
for count in 500 530 511 502 547 520; do
  head -c $((120 * count)) /dev/zero > data/customers.dat
  expect_exit 0 "$PROGRAM" record --data data --traces nights python3 "$here/jobs.py" labels
done

expect_exit 0 "$PROGRAM" sizes nights
expect_text out '`customers.dat`: 120-byte records'
expect_text out '`labels.out`: 133-byte records, and 50 bytes more'
expect_text out '  withheld: 72801 (547), 69210 (520)'
expect_text out '  as many records as `customers.dat`'

expect_exit 0 "$PROGRAM" explain nights
expect_text out '`labels.out` (133-byte records, by its sizes)'
expect_text out '**Stride of 4,096 bytes:** a possible buffer size'
expect_text out 'Its sizes suggest 120-byte records: see `shape sizes`.'

# Every file has records, and only the last two match, so each is compared with all before it.
mkdir many
python3 - "${1:-10000}" <<'END'
import json, random, sys

random.seed(1)
for run in range(1, 8):
    counts = [random.randrange(1, 10**6) for _ in range(int(sys.argv[1]))]
    if run == 2:
        counts = [count + 1 for count in before]
    before = counts
    files = [{"name": f"part-{at}", "size": 80 * count} for at, count in enumerate(counts)]
    files += [{"name": "y", "size": 30 * run}, {"name": "z", "size": 70 * (run + 2)}]
    start = {"command": ["job"], "time": f"2027-01-0{run}T00:00:00Z", "data_files": files}
    with open(f"many/run-{run}.jsonl", "w") as trace:
        print(json.dumps({"start": start}), file=trace)
        print(json.dumps({"end": {"exit": {"exited": 0}, "samples": 1}}), file=trace)
END

expect_exit 0 "$PROGRAM" sizes many
expect_text out '  as many records as `y`, plus 2'
test "$(grep -c ': 80-byte records$' out)" = "${1:-10000}"
test "$(grep -c 'as many' out)" = 1
