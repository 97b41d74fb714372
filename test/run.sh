#!/bin/sh
# Tests the output and exit codes of the built program, $PROGRAM. It runs in an empty folder.
set -eu

# Runs a command, saves what it prints in the files out and err, and checks its exit code.
expect_exit() {
  expected_code=$1
  shift
  code=0
  "$@" > out 2> err || code=$?
  if [ "$code" != "$expected_code" ]; then
    echo "$*: expected exit code $expected_code, but got $code: $(cat err)"
    exit 1
  fi
}

expect_text() {
  grep -qF -- "$2" "$1" || { echo "expected '$2' in $1, but got: $(cat "$1")"; exit 1; }
}

printf 'letter,date,step\na,2024-03-01,drafting\na,2024-03-04,sent\n' > log.csv
expect_exit 0 "$PROGRAM" list log.csv --out list.csv
expect_text list.csv 'drafting 2'

expect_exit 2 "$PROGRAM" chart - --out log.csv < log.csv
expect_text log.csv 'a,2024-03-04,sent'

expect_exit 2 "$PROGRAM" list missing
expect_text err 'no such file or folder'

expect_exit 0 "$PROGRAM" --help
expect_text out usage
