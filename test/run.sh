#!/bin/sh
# Tests the output and exit codes of the built program, $PROGRAM. It runs in an empty folder.
set -eu

# Runs a command, saves what it prints in the files out and err, and checks its exit code.
expect_exit() {
  expected_code=$1
  shift
  code=0
  "$@" > out 2> err || code=$?
  if [ "$code" != "$expected_code" ]; then
    echo "$*: expected exit code $expected_code, but got $code: $(cat err)"
    exit 1
  fi
}

expect_text() {
  grep -qF -- "$2" "$1" || { echo "expected '$2' in $1, but got: $(cat "$1")"; exit 1; }
}

printf 'places 37\nmotifs a b c d e f g h i j\n' > plan
expect_exit 0 "$PROGRAM" count plan
expect_text out '= 270,270,270,270,270,270,270,270,270,270,270,280'

# Cards that couldn't be printed are still in the ledger, and can be printed again.
if [ -w /dev/full ]; then
  if "$PROGRAM" issue plan ledger --new -n 2 > /dev/full 2> err; then
    echo "lost output wasn't reported"
    exit 1
  fi
  expect_text err 'use reprint to get them: 1 2'
  expect_exit 0 "$PROGRAM" reprint plan ledger 1 2
  expect_text out 'Card 2'
fi

expect_exit 2 "$PROGRAM" count missing
expect_text err 'no such file or folder'

expect_exit 0 "$PROGRAM" --help
expect_text out usage
