#!/bin/sh
# Tests the output and exit codes of the built program, $PROGRAM. It runs in an empty folder.
set -eu

# Runs a command, saves what it prints in the files out and err, and checks its exit code.
expect_exit() {
  expected_code=$1
  shift
  code=0
  "$@" > out 2> err || code=$?
  if [ "$code" != "$expected_code" ]; then
    echo "$*: expected exit code $expected_code, but got $code: $(cat err)"
    exit 1
  fi
}

expect_text() {
  grep -qF -- "$2" "$1" || { echo "expected '$2' in $1, but got: $(cat "$1")"; exit 1; }
}

printf 'client acme 100\ntask build: run 1h\n' > in
expect_exit 0 "$PROGRAM" in --for 2s
expect_text out 'Simulated 2.000s in 200 turns'

# Two runs with the same workload and seed print the same.
printf 'client a 1\ntask t copies 9: run 3ms, sleep 5ms\nclient b 2\ntask t: run 1h\n' > mixed
"$PROGRAM" mixed --seed 5 --trace --tasks > first
"$PROGRAM" mixed --seed 5 --trace --tasks > second
cmp first second

# A report that can't be written isn't passed off as complete.
if [ -w /dev/full ]; then
  expect_exit 3 sh -c '"$PROGRAM" in > /dev/full'
  expect_text err 'the output is incomplete'
fi

printf 'client \377 100\n' > damaged
expect_exit 1 "$PROGRAM" damaged
expect_text err "isn't UTF-8"

expect_exit 2 "$PROGRAM" missing
expect_text err 'no such file or folder'

expect_exit 0 "$PROGRAM" --help
expect_text out usage
