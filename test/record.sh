#!/bin/sh
# Records real processes through the real /proc.
set -eu
here=$(dirname "$0")
. "$here/common.sh"

mkdir data
seq 1000 1999 > data/numbers
seq 1 20000 > data/many

# A grandchild shares the descriptor, which is one cursor. The job keeps its output.
expect_exit 0 "$PROGRAM" record --data data --traces shared \
  sh -c 'exec 3< data/numbers; read a <&3; sh -c "read b <&3; sleep 0.5; echo \$b"; sleep 0.1'
expect_text out 1001
expect_text shared/run-1.jsonl '{"cursor":{"file":"numbers","access":"read","number":1}}'
expect_text shared/run-1.jsonl ',10,5000]'
expect_no_text shared/run-1.jsonl '"number":2'

# It is still one cursor if its offset keeps leaving one place and coming back.
expect_exit 0 "$PROGRAM" record --data data --traces header --every 100us \
  python3 "$here/jobs.py" share
expect_text header/run-1.jsonl '"file":"many","access":"read","number":1'
expect_no_text header/run-1.jsonl '"file":"many","access":"read","number":2'

# A file that's opened twice has two.
expect_exit 0 "$PROGRAM" record --data data --traces twice \
  sh -c 'exec 3< data/numbers 4< data/numbers; read a <&3; sleep 0.5'
expect_text twice/run-1.jsonl '"file":"numbers","access":"read","number":2'

# A work file that has no name any more is still followed.
expect_exit 0 "$PROGRAM" record --data data --traces deleted \
  sh -c 'exec 3> data/work; rm data/work; printf 1234567 >&3; sleep 0.5'
expect_text deleted/run-1.jsonl ',7,7]'
expect_no_text deleted/run-1.jsonl '{"name":"work"'

# An output's final size is recorded wherever it is, whatever its name, and whoever wrote last.
mkdir elsewhere
ln -s ../elsewhere/linked data/link
: > elsewhere/linked
expect_exit 0 "$PROGRAM" record --data data --traces sizes sh -c '
  exec 3> data/plain 4<> elsewhere/both 5> data/link 6> "data/$0" 7< data/numbers
  sleep 0.5
  (sleep 0.2; printf 1 >&3; printf 12 >&4; printf 123 >&5; printf 1234 >&6) &' "$(printf '\344')"
tail -n 1 sizes/run-1.jsonl > end
expect_text end '{"name":"plain","size":1}'
expect_text end '/elsewhere/both","size":2}'
expect_text end '{"name":"link","size":3}'
expect_text end '"size":4}'
expect_no_text end numbers

# An input that's deleted before any sample sees it open still goes by its name.
seq 1000 1999 > data/consumed
expect_exit 0 "$PROGRAM" record --data data --traces consumed --every 200ms \
  sh -c 'sleep 0.02; exec 3< data/consumed; rm data/consumed; read a <&3; sleep 0.7'
expect_text consumed/run-1.jsonl '{"cursor":{"file":"consumed",'

# A file that's closed as it's being sampled wasn't hidden by the system.
expect_exit 0 "$PROGRAM" record --data data --traces reopened --every 50us \
  python3 "$here/jobs.py" reopen
expect_text reopened/run-1.jsonl '"file":"numbers"'
expect_text reopened/run-1.jsonl '"hidden_samples":0,'

# A descriptor that's reused gives neither file a false second cursor. That takes Linux 5.14.
if grep -q '^ino:' /proc/self/fdinfo/0; then
  expect_exit 0 "$PROGRAM" record --data data --traces reused --every 50us \
    python3 "$here/jobs.py" reuse
  expect_text reused/run-1.jsonl ',1000,5000]'
  expect_no_text reused/run-1.jsonl '"file":"numbers","access":"read","number":2'
  expect_no_text reused/run-1.jsonl '"file":"many","access":"read","number":2'
fi

# A process is still followed once its first thread has ended.
expect_exit 0 "$PROGRAM" record --data data --traces outlived python3 "$here/jobs.py" outlive
expect_text outlived/run-1.jsonl ',1000,5000]'

# Each run reads --input from its start, and an argument needn't be UTF-8.
expect_exit 0 "$PROGRAM" record --data data --traces input --runs 2 --input data/numbers \
  sh -c 'read a; printf "%s%s " "$a" "$0"' "$(printf '\377')"
printf '1000\377 1000\377 ' | cmp - out

# When the trace outgrows the limit on a file's size, the job still finishes.
expect_job_outlasts_trace sh "$here/outgrow.sh"

# SIGTERM lets the job clean up, and the run is kept.
expect_exit 143 "$PROGRAM" record --data data --traces stopped --runs 2 sh -c '
  trap "echo cleaned up; exit 3" TERM
  kill -TERM $PPID
  for tick in $(seq 100); do sleep 0.1; done'
expect_text out 'cleaned up'
expect_text stopped/run-1.jsonl '"exit":{"exited":3}'
test ! -e stopped/run-2.jsonl

# A signal that the job sends to its whole process group, which the recorder is in, is its own affair.
expect_exit 0 setsid -w "$PROGRAM" record --data data --traces signaled sh -c '
  trap "echo got it" USR1
  kill -USR1 0
  sleep 2.5
  echo finished'
printf 'got it\nfinished\n' | cmp - out
expect_text signaled/run-1.jsonl '"exit":{"exited":0}'
