#!/bin/sh
# Explains long runs of a wide merge. The first argument is the number of samples in each run.
set -eu
. "$(dirname "$0")/common.sh"

mkdir traces
python3 - "${1:-30000}" <<'END'
import json, random, sys

samples, inputs = int(sys.argv[1]), 20
size = samples * 800
for run in (1, 2, 3):
    with open(f"traces/run-{run}.jsonl", "w") as trace:
        def write(**line):
            trace.write(json.dumps(line) + "\n")

        write(start={"command": ["job"], "time": f"2027-01-0{run}T00:00:00Z", "data_files": []})
        for index in range(inputs):
            write(cursor={"file": f"part-{index}", "access": "read"})
        write(cursor={"file": "out", "access": "write"})
        offsets = [0] * inputs
        for sample in range(samples):
            offsets = [offset + 80 * random.getrandbits(3) for offset in offsets]
            positions = [[index, offset, size] for index, offset in enumerate(offsets)]
            positions.append([inputs, sum(offsets), sum(offsets)])
            write(sample={"micros": 1000 * sample, "positions": positions})
        write(end={"exit": {"exited": 0}, "samples": samples})
END

expect_exit 0 "$PROGRAM" explain traces
expect_text out 'Probably a merge or a match of 20 sorted files'
expect_text out '`out` (80-byte records) is written as the job reads'
