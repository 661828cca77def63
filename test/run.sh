#!/bin/sh
# Tests the output and exit codes of the built program, $PROGRAM. It runs in an empty folder.
set -eu

# Runs a command, saves what it prints in the files out and err, and checks its exit code.
expect_exit() {
  expected_code=$1
  shift
  code=0
  "$@" > out 2> err || code=$?
  if [ "$code" != "$expected_code" ]; then
    echo "$*: expected exit code $expected_code, but got $code: $(cat err)"
    exit 1
  fi
}

expect_text() {
  grep -qF -- "$2" "$1" || { echo "expected '$2' in $1, but got: $(cat "$1")"; exit 1; }
}

printf 'date,visits\n2025-09-29,100\n2025-09-30,\n' > visits.csv
printf 'year,kind,name,start,end\n2025/26,term,Autumn,2025-09-29,2025-12-12\n' > calendar.csv

expect_exit 0 "$PROGRAM" visits.csv calendar.csv -f csv -o parts.csv
expect_text parts.csv '2025-09-29,2025/26,Autumn week 1,,100,100,0,0,0,unjudged'
expect_text parts.csv '2025-09-30,2025/26,Autumn week 1,,,,,,,broken'

expect_exit 1 "$PROGRAM" visits.csv calendar.csv -o visits.csv
expect_text err 'would overwrite'

expect_exit 2 "$PROGRAM" missing calendar.csv
expect_text err 'no such file or folder'

expect_exit 0 "$PROGRAM" --help
expect_text out usage
