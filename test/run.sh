#!/bin/sh
# Tests the output and exit codes of the built program, $PROGRAM. It runs in an empty folder.
set -eu
example=$(dirname "$0")/../example

# Runs a command, saves what it prints in the files out and err, and checks its exit code.
expect_exit() {
  expected_code=$1
  shift
  code=0
  "$@" > out 2> err || code=$?
  if [ "$code" != "$expected_code" ]; then
    echo "$*: expected exit code $expected_code, but got $code: $(cat err)"
    exit 1
  fi
}

expect_text() {
  grep -qF -- "$2" "$1" || { echo "expected '$2' in $1, but got: $(cat "$1")"; exit 1; }
}

echo 'time,status,wind_speed,wind_direction,power,temperature' > no_pressure.csv
expect_exit 2 "$PROGRAM" "$example/contract.json" no_pressure.csv
expect_text err 'no column called pressure'

echo 'time,status,wind_speed,wind_direction,power,temperature,pressure' > empty.csv
expect_exit 0 "$PROGRAM" "$example/contract.json" empty.csv
expect_text out 'T07: inconclusive'
expect_text out 'still needed: 180.00 hours (1080 readings)'

expect_exit 2 "$PROGRAM" "$example/contract.json" missing
expect_text err 'no such file or folder'

# A report that couldn't be written mustn't look like a finished one.
if [ -w /dev/full ]; then
  expect_exit 3 sh -c '"$0" "$1" empty.csv > /dev/full' "$PROGRAM" "$example/contract.json"
  expect_text err 'the output is incomplete'
fi

expect_exit 0 "$PROGRAM" --help
expect_text out usage
