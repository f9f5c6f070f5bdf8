#!/bin/sh
# Tests the output and exit codes of the built program, $PROGRAM. It runs in an empty folder.
set -eu

# Runs a command, saves what it prints in the files out and err, and checks its exit code.
expect_exit() {
  expected_code=$1
  shift
  code=0
  "$@" > out 2> err || code=$?
  if [ "$code" != "$expected_code" ]; then
    echo "$*: expected exit code $expected_code, but got $code: $(cat err)"
    exit 1
  fi
}

expect_text() {
  grep -qF -- "$2" "$1" || { echo "expected '$2' in $1, but got: $(cat "$1")"; exit 1; }
}

printf 'team A\n4 2\nteam B\n4 3\n' > book
printf 'Q1\nA starts 4\nB starts 4\nA 4 +2\nB 4 +3\n' > log
expect_exit 0 "$PROGRAM" book log
expect_text out 'Q1: the records agree on A 2, B 3.'

echo 'A 4 +2' >> log
expect_exit 1 "$PROGRAM" book log
expect_text out 'Winner: the records support anything from A ahead by 1 to B ahead by 1.'

# A report that's lost mustn't look like one with nothing to rule on.
if [ -w /dev/full ]; then
  expect_exit 3 sh -c '"$0" book log > /dev/full' "$PROGRAM"
  expect_text err 'the report is incomplete'
fi

expect_exit 2 "$PROGRAM" book missing
expect_text err 'no such file or folder'

expect_exit 0 "$PROGRAM" --help
expect_text out usage
