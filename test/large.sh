#!/bin/sh
# Explains long runs of a wide merge. The first argument is the number of samples in each run.
set -eu
here=$(dirname "$0")
. "$here/common.sh"

python3 "$here/traces.py" wide_merge traces "${1:-30000}"
expect_exit 0 "$PROGRAM" explain traces
expect_text out 'Probably a merge or a match of 20 sorted files'
expect_text out '`out` (80-byte records) is written as the job reads'
