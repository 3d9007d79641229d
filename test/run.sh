#!/bin/sh
# Tests the output and exit codes of the built program, $PROGRAM. It runs in an empty folder.
set -eu

# Runs a command, saves what it prints in the files out and err, and checks its exit code.
expect_exit() {
  expected_code=$1
  shift
  code=0
  "$@" > out 2> err || code=$?
  if [ "$code" != "$expected_code" ]; then
    echo "$*: expected exit code $expected_code, but got $code: $(cat err)"
    exit 1
  fi
}

expect_text() {
  grep -qF -- "$2" "$1" || { echo "expected '$2' in $1, but got: $(cat "$1")"; exit 1; }
}

printf 'Account,Description,Amount\n1-1,Dispatch,100\n,Total,100\n' > 2026.csv
printf 'Account,Description,Amount\n2-1,Dispatch,103\n' > 2027.csv
printf 'Year,From,To\n2027,1,2\n' > changes.csv
expect_exit 0 "$PROGRAM" --changes changes.csv 2026.csv 2027.csv
tr -s ' ' < out > squeezed
expect_text squeezed '2-1 Dispatch 0.00 100.00 103.00 +103.00 +100.00 +3.00 +3.0%'

if [ -w /dev/full ]; then
  expect_exit 3 sh -c '"$PROGRAM" --changes changes.csv 2026.csv 2027.csv > /dev/full'
  expect_text err 'the output is incomplete'
fi

expect_exit 2 "$PROGRAM" --changes missing.csv 2026.csv 2027.csv
expect_text err 'no such file or folder'

expect_exit 0 "$PROGRAM" --help
expect_text out usage
