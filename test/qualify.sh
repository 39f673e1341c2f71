#!/bin/sh
# Qualifies the example with the built program, to the end and with a stop partway.
set -eu

study=$(dirname "$0")/../examples/ocxo.json

# Runs a command with its output in the file $2, and checks that it exits with $1.
expect_exit() {
  expected_code=$1
  output=$2
  shift 2
  code=0
  "$@" > "$output" || code=$?
  [ "$code" = "$expected_code" ] || { echo "$*: exit code $code"; exit 1; }
}

# Checks the first four lines of the report $1, and the totals of its rows, against a sweep.
expect_trials_of_sweep() {
  "$PROGRAM" sweep "$study" --trials "$2" | sed -n 1,4p > swept
  sed -n 1,4p "$1" | diff swept -
  tr -d , < "$1" | awk '
    NR == 2 { trials = $2 }
    NR == 4 { overruns = $2 }
    NR > 9 { trials -= $3; overruns -= $4 }
    END { exit !(NR == 12 && trials == 0 && overruns == 0) }
  '
}

# README.md shows this report.
expect_exit 4 report "$PROGRAM" qualify "$study" --target 0.1%
grep -qx 'holds for   45,287 s' report
expect_trials_of_sweep report 500000
expect_exit 4 alone "$PROGRAM" qualify "$study" --target 0.1% --workers 1
diff report alone

# The part passes in that holdover, and not in a second more.
for run in 45287:0 45288:5; do
  sed "s/\"holdover_seconds\": 86400/\"holdover_seconds\": ${run%:*}/" "$study" > shorter.json
  expect_exit "${run#*:}" report "$PROGRAM" qualify shorter.json --target 0.1%
done

# A signal outranks the verdict, even a pass, and the report is that of the trials that completed.
stop_by() {
  expect_exit "$2" stopped timeout --foreground --preserve-status --kill-after 60 --signal "$1" 2 \
    "$PROGRAM" qualify "$study" --target "$3" --trials 9223372036854775807 --workers 2 \
    --progress 100ms 2> progress
  grep -q '^trials .*, stopped early$' stopped
  grep -q ' trials; overruns .*; p50 .*; p99 .*; p99.9 ' progress

  completed=$(awk '$1 == "trials" { gsub(",", "", $2); print $2 }' stopped)
  expect_exit "$4" shorter "$PROGRAM" qualify "$study" --target "$3" --trials "$completed"
  sed 's/ of .*, stopped early$//' stopped | diff shorter -
  expect_trials_of_sweep shorter "$completed"
}

stop_by INT 130 2% 4
stop_by TERM 143 50% 0
