#!/bin/sh
# Whatever family of processes a job makes, each of them is sampled, and has ended before the next
# run begins. The first argument is the number of families to draw.
set -eu
here=$(dirname "$0")

mkdir data
seq 1000 1999 > data/numbers

for seed in $(seq "${1:-12}"); do
  "$PROGRAM" record --data data --traces "family-$seed" --runs 2 --every 5ms \
    python3 "$here/family.py" run "$seed" > "printed-$seed"
  python3 "$here/family.py" check "$seed"
done
