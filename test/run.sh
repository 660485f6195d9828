#!/bin/sh
# Tests the output and exit codes of the built program, $PROGRAM. It runs in an empty folder.
set -eu
examples=$(dirname "$0")/../examples

# Runs a command, saves what it prints in the files out and err, and checks its exit code.
expect_exit() {
  expected_code=$1
  shift
  code=0
  "$@" > out 2> err || code=$?
  if [ "$code" != "$expected_code" ]; then
    echo "$*: expected exit code $expected_code, but got $code: $(cat err)"
    exit 1
  fi
}

expect_text() {
  grep -qF -- "$2" "$1" || { echo "expected '$2' in $1, but got: $(cat "$1")"; exit 1; }
}

expect_exit 1 "$PROGRAM" probe "$examples/kestrel.cpu"
diff "$examples/kestrel.report" out

expect_exit 0 "$PROGRAM" probe "$examples/kestrel2.cpu"
expect_text out 'Yes, Kestrel2 can host a guest. Instructions: 16 tested completely.'

expect_exit 3 "$PROGRAM" probe "$examples/albatross.cpu"
expect_text out 'Instructions: 4 only sampled, 4 tested completely.'

expect_exit 1 "$PROGRAM" run "$examples/kestrel.cpu" "$examples/critical_section.prog"
expect_text out 'the runs part ways'

expect_exit 2 "$PROGRAM" run missing missing
expect_text err 'no such file or folder'
