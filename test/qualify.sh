#!/bin/sh
# Qualifies the example with the built program, to the end and with a stop partway.
set -eu
. "$(dirname "$0")/helpers.sh"

# Checks the first four lines of the report $1, and the totals of its rows, against a sweep.
expect_trials_of_sweep() {
  "$PROGRAM" sweep "$example" --trials "$2" | sed -n 1,4p > swept
  sed -n 1,4p "$1" | diff swept -
  tr -d , < "$1" | awk '
    NR == 2 { trials = $2 }
    NR == 4 { overruns = $2 }
    NR > 9 { trials -= $3; overruns -= $4 }
    END { exit !(NR == 12 && trials == 0 && overruns == 0) }
  '
}

# README.md shows this report.
expect_exit 4 "$PROGRAM" qualify "$example" --target 0.1%
mv out report
grep -qx 'holds for   45,287 s' report
expect_trials_of_sweep report 500000
expect_exit 4 "$PROGRAM" qualify "$example" --target 0.1% --workers 1
diff report out

# The part passes in that holdover, and not in a second more.
for run in 45287:0 45288:5; do
  sed "s/\"holdover_seconds\": 86400/\"holdover_seconds\": ${run%:*}/" "$example" > shorter.json
  expect_exit "${run#*:}" "$PROGRAM" qualify shorter.json --target 0.1%
done

# Stops a run by the signal $1, whose exit code is $2. With the target $3, its verdict's code is $4.
expect_stopped_qualify() {
  stop_by "$1" "$2" qualify "$example" --target "$3" $endless --workers 2 --progress 100ms
  grep -q ' trials; overruns .*; p50 .*; p99 .*; p99.9 ' progress
  expect_report_of_shorter_run early "$4" qualify "$example" --target "$3"
  expect_trials_of_sweep out "$(number trials stopped)"
}

# A signal outranks the verdict, even a pass, and the report is that of the trials that completed.
expect_stopped_qualify INT 130 2% 4
expect_stopped_qualify TERM 143 50% 0
