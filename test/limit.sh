#!/bin/sh
# Runs sweeps with an overrun limit on real threads, and checks them against sweeps without one.
set -eu
. "$(dirname "$0")/helpers.sh"

# README.md shows this line.
"$PROGRAM" sweep "$example" --max-overruns 100 > report
grep -qx 'trials      1,303 of 500,000, stopped at the overrun limit' report

for workers in 1 4 256; do
  "$PROGRAM" sweep "$example" $endless --max-overruns 400000 --workers $workers --progress 1ms \
    > stopped 2> progress
  expect_report_of_shorter_run 'at the overrun limit' 0 sweep "$example"
  [ "$(number overruns stopped)" = 400000 ]

  # Its last trial is the overrun that reached the limit.
  "$PROGRAM" sweep "$example" --trials $(($(number trials stopped) - 1)) > shorter
  [ "$(number overruns shorter)" = 399999 ]

  # A development build adds a note of its own to standard error, about a check that it skips.
  grep -v '^note: .* this development build ' progress | tr -d ',;' \
    | awk '$6 > 400000 { over = 1 } END { exit over || NR == 0 }'
done

# A signal that comes short of the limit ends it as usual.
stop_by INT 130 sweep "$example" $endless --max-overruns 9223372036854775807 --workers 16
expect_report_of_shorter_run early 0 sweep "$example"
