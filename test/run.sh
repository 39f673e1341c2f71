#!/bin/sh
# Tests the output and exit codes of the built program.
set -eu
. "$(dirname "$0")/helpers.sh"

expect_text() {
  grep -qF -- "$2" "$1" || { echo "expected '$2' in $1, but got: $(cat "$1")"; exit 1; }
}

expect_exit 0 "$PROGRAM" sweep "$example"
expect_text out 'trials      500,000'

# This pins what a seed draws. A separate simulation of 8 million trials gave 8.00%.
expect_text out 'overruns    40,006 (8.0012%)'

# README.md shows these too.
expect_text out 'p50         below 600,000 ps'
expect_text out 'p99         below 2,250,000 ps'
expect_text out 'p99.9       below 3,000,000 ps'
grep -A 1 'trial seed' out > worst
expect_text worst ' 10879834009027984434'

# A full-size sweep gives the same report on every core as on one.
mv out swept
expect_exit 0 "$PROGRAM" sweep "$example" --workers 1
diff swept out

# The last row of the report has a trial's error, index and seed.
set -- $(tail -n 1 swept)
expect_exit 0 "$PROGRAM" trial "$example" "$3"
expect_text out "  $1 ps at "

expect_exit 2 "$PROGRAM" trial missing 1
expect_text err 'no such file or folder'

expect_exit 0 "$PROGRAM" --help
expect_text out usage
