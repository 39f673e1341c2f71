#!/bin/sh
# Runs sweeps with an overrun limit on real threads, and checks them against sweeps without one.
set -eu

study=$(dirname "$0")/../examples/ocxo.json
endless="--trials 9223372036854775807"

# Prints the number on the line of the report $2 that's labeled $1.
number() { awk -v label="$1" '$1 == label { gsub(",", "", $2); print $2 }' "$2"; }

# Checks that the report was stopped for the reason $1, and is else that of a shorter sweep.
expect_stopped() {
  grep -q "^trials .*, stopped $1\$" report
  "$PROGRAM" sweep "$study" --trials "$(number trials report)" > shorter
  sed "s/ of .*, stopped $1\$//" report | diff shorter -
}

# README.md shows this line.
"$PROGRAM" sweep "$study" --max-overruns 100 > report
grep -qx 'trials      1,303 of 500,000, stopped at the overrun limit' report

for workers in 1 4 256; do
  "$PROGRAM" sweep "$study" $endless --max-overruns 400000 --workers $workers --progress 1ms \
    > report 2> progress
  expect_stopped 'at the overrun limit'
  [ "$(number overruns report)" = 400000 ]

  # Its last trial is the overrun that reached the limit.
  "$PROGRAM" sweep "$study" --trials $(($(number trials report) - 1)) > shorter
  [ "$(number overruns shorter)" = 399999 ]

  tr -d ',;' < progress | awk '$6 > 400000 { over = 1 } END { exit over || NR == 0 }'
done

# A signal that comes short of the limit ends it as usual.
code=0
timeout --foreground --preserve-status --kill-after 60 --signal INT 2 \
  "$PROGRAM" sweep "$study" $endless --max-overruns 9223372036854775807 --workers 16 > report \
  || code=$?
[ "$code" = 130 ] || { echo "Ctrl-C: exit code $code"; exit 1; }
expect_stopped early
