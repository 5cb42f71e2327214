#!/bin/sh
# Records real jobs that leave work in the background.
set -eu
here=$(dirname "$0")
. "$here/common.sh"

mkdir data
seq 1000 1999 > data/numbers

# Each run waits for the work of the one before, and says so once.
expect_exit 0 "$PROGRAM" record --data data --traces three --runs 3 \
  sh -c '(echo start; sleep 0.4; echo end) &'
printf 'start\nend\nstart\nend\nstart\nend\n' | cmp - out
test "$(grep -c waiting err)" = 3

# That work may have its own session and leave more behind, whose exit code isn't the run's.
echo 'sleep 0.2; echo start; (sleep 0.4; echo end; exit 9) &' > step.sh
expect_exit 0 "$PROGRAM" record --data data --traces session --runs 2 sh -c 'setsid sh step.sh &'
printf 'start\nend\nstart\nend\n' | cmp - out
