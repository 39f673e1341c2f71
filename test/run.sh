#!/bin/sh
# Tests the output and exit codes of the built program, $PROGRAM. It runs in an empty folder.
set -eu

# Runs a command, saves what it prints in the files out and err, and checks its exit code.
expect_exit() {
  expected_code=$1
  shift
  code=0
  "$@" > out 2> err || code=$?
  if [ "$code" != "$expected_code" ]; then
    echo "$*: expected exit code $expected_code, but got $code: $(cat err)"
    exit 1
  fi
}

expect_text() {
  grep -qF -- "$2" "$1" || { echo "expected '$2' in $1, but got: $(cat "$1")"; exit 1; }
}

study=$(dirname "$0")/../examples/ocxo.json

expect_exit 0 "$PROGRAM" sweep "$study"
expect_text out 'trials      500,000'

# This pins what a seed draws. A separate simulation of 8 million trials gave 8.00%.
expect_text out 'overruns    40,006 (8.0012%)'

# README.md shows these too.
expect_text out 'p50         below 600,000 ps'
expect_text out 'p99         below 2,250,000 ps'
expect_text out 'p99.9       below 3,000,000 ps'
grep -A 1 'trial seed' out > worst
expect_text worst ' 10879834009027984434'

# A full-size sweep gives the same report on every core as on one.
mv out swept
expect_exit 0 "$PROGRAM" sweep "$study" --workers 1
diff swept out

# The last row of the report has a trial's error, index and seed.
set -- $(tail -n 1 swept)
expect_exit 0 "$PROGRAM" trial "$study" "$3"
expect_text out "  $1 ps at "

expect_exit 2 "$PROGRAM" trial missing 1
expect_text err 'no such file or folder'

expect_exit 0 "$PROGRAM" --help
expect_text out usage
