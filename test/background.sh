#!/bin/sh
# Records real jobs that leave work in the background.
set -eu
here=$(dirname "$0")
. "$here/common.sh"

mkdir data
seq 1000 1999 > data/numbers

# Each run waits for the work of the one before, and says so once.
expect_exit 0 "$PROGRAM" record --data data --traces three --runs 3 \
  sh -c '(echo start; sleep 0.4; echo end) &'
printf 'start\nend\nstart\nend\nstart\nend\n' | cmp - out
test "$(grep -c waiting err)" = 3

# That work may have its own session and leave more behind, whose exit code isn't the run's.
echo 'sleep 0.2; echo start; (sleep 0.4; echo end; exit 9) &' > step.sh
expect_exit 0 "$PROGRAM" record --data data --traces session --runs 2 sh -c 'setsid sh step.sh &'
printf 'start\nend\nstart\nend\n' | cmp - out

# The run's exit is the command's, even if that fails first.
expect_exit 1 "$PROGRAM" record --data data --traces failed --runs 2 \
  sh -c '(sleep 0.3; echo end) & exit 4'
printf 'end\n' | cmp - out
expect_text failed/run-1.jsonl '"exit":{"exited":4}'

# An orphan is sampled while the command still runs, and doesn't stay a zombie once it has ended.
expect_exit 0 timeout 20 "$PROGRAM" record --data data --traces reaped sh -c '
  (sh -c "exec 3< data/numbers; read a <&3; sleep 0.5" & echo $! > orphan)
  while test -e "/proc/$(cat orphan)"; do sleep 0.05; done'
expect_text reaped/run-1.jsonl ',5,5000]'
expect_no_text err waiting

# Notes any signal that it can, and runs until the file `release` appears, or for 20 s.
cat > daemon.sh <<'END'
trap 'echo signaled >> fate' HUP INT QUIT TERM
touch ready
for tick in $(seq 400); do test -e release && break; sleep 0.05; done
echo survived >> fate
END

wait_for() {
  for tick in $(seq 400); do
    if "$@"; then return; fi
    sleep 0.05
  done

  echo "gave up waiting for: $*"
  exit 1
}

# Checks that the daemon was left alone, and ends it.
release_daemon() {
  test ! -e fate
  touch release
  wait_for test -s fate
  echo survived | cmp - fate
  rm ready release fate
}

# A request to stop ends the wait for a daemon, however long the interval is.
for start in 'sh daemon.sh' 'setsid sh daemon.sh'; do
  rm -rf daemon err
  "$PROGRAM" record --data data --traces daemon --runs 2 --every 1h sh -c "$start &" 2> err &
  recorder=$!
  wait_for test -e ready
  wait_for grep -q waiting err
  kill -TERM $recorder
  code=0
  wait $recorder || code=$?
  test $code = 143
  expect_text daemon/run-1.jsonl '"left_running":true'
  test ! -e daemon/run-2.jsonl

  # The daemon doesn't hold the lock on the traces.
  expect_exit 0 "$PROGRAM" record --data data --traces daemon true
  release_daemon
done

expect_exit 0 "$PROGRAM" explain daemon
expect_text out 'exited with code 0, and left work running'
test "$(grep -c 'left work running' out)" = 1

# So does one that came while the command ran.
expect_exit 143 "$PROGRAM" record --data data --traces earlier sh -c '
  sh daemon.sh &
  until test -e ready; do sleep 0.05; done
  kill -TERM $PPID
  exec sleep 20'
expect_text earlier/run-1.jsonl '"exit":{"killed":15}'
expect_text earlier/run-1.jsonl '"left_running":true'
release_daemon

# A child that the recorder took over from a shell isn't the job's.
expect_exit 0 sh -c 'sh daemon.sh 3< data/numbers & exec "$@"' sh \
  "$PROGRAM" record --data data --traces bystander --runs 2 sh -c 'sleep 0.3 &'
expect_no_text bystander/run-2.jsonl '"file":"numbers"'
release_daemon

# The work is waited for even when the trace outgrows the limit on a file's size.
expect_job_outlasts_trace sh -c 'sh "$0" &' "$here/outgrow.sh"
