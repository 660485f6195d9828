#!/bin/sh
# The example in README.md runs as it's shown.
set -eu
. "$(dirname "$0")/expect.sh"
readme=$(dirname "$0")/../README.md

# Prints the indented block that begins with this line, without its indent.
block() {
  awk -v first="    $1" '
    $0 == first { inside = 1 }
    inside && /^[^ ]/ { exit }
    inside { print substr($0, 5) }
  ' "$readme" | sed '$d'
}

# Runs a command that README.md shows, and compares what it prints with the lines below it.
expect_as_shown() {
  expect_exit "$1" "$PROGRAM" $2
  block "\$ tmp/canhost $2" | sed 1d | diff - out
}

block 'processor Wren' > wren.cpu
expect_as_shown 1 'probe wren.cpu'

grep '#' out > quiet.prog
expect_exit 1 "$PROGRAM" run wren.cpu quiet.prog
grep '#' out | diff quiet.prog -

expect_as_shown 0 'plan wren.cpu'
expect_as_shown 0 'probe wren.cpu --patch QUIET'
expect_exit 0 "$PROGRAM" probe wren.cpu --hybrid
