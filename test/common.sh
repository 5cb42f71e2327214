# Helpers for the scripts here, which start in an empty folder with the built program in $PROGRAM.

# Runs a command, saves what it prints in the files out and err, and checks its exit code.
expect_exit() {
  expected_code=$1
  shift
  code=0
  "$@" > out 2> err || code=$?
  if [ "$code" != "$expected_code" ]; then
    echo "$*: expected exit code $expected_code, but got $code: $(cat err)"
    exit 1
  fi
}

expect_text() {
  grep -qF -- "$2" "$1" || { echo "expected '$2' in $1, but got: $(head -n 150 "$1")"; exit 1; }
}

expect_no_text() {
  if grep -qF -- "$2" "$1"; then echo "didn't expect '$2' in $1: $(head -n 150 "$1")"; exit 1; fi
}

# Records three runs of a command, and leaves the account in the file out. The script's own
# make_data is called before each.
explain() {
  rm -rf traces
  for run in 1 2 3; do
    make_data
    expect_exit 0 "$PROGRAM" record --data data --traces traces "$@"
  done

  expect_exit 0 "$PROGRAM" explain traces
}

# Records a command that runs outgrow.sh, under a limit on a file's size that its trace will pass.
# The job has to finish, and leave no trace.
expect_job_outlasts_trace() {
  seq 1 20000 > data/many
  (
    trap '' XFSZ
    ulimit -f 8
    expect_exit 2 "$PROGRAM" record --data data --traces full --every 50us "$@"
  )
  expect_text out finished
  test -z "$(ls -A full)"
}
