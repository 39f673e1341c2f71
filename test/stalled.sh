#!/bin/sh
# Stops sweeps whose output is read late or not at all.
set -eu
. "$(dirname "$0")/helpers.sh"

wide_study > study.json

# Presses Ctrl-C after 2 s, and kills the sweep if it's still running 30 s later.
interrupted="timeout --foreground --preserve-status --kill-after 30 --signal INT 2"
endless_sweep="sweep study.json $endless --workers 2"

expect_code() {
  [ "$(cat code)" = "$1" ] || { echo "$2: exit code $(cat code)"; exit 1; }
}

expect_whole_report() {
  expect_code 130 "$1"
  expect_report_of_shorter_run early 0 sweep study.json
}

# This pipe is held open and never read.
mkfifo unread
exec 3<> unread

$interrupted "$PROGRAM" $endless_sweep --progress 1us > stopped 2> unread || echo $? > code
expect_whole_report "unread progress"

rm code
{ $interrupted "$PROGRAM" $endless_sweep || echo $? > code; } | { sleep 9; cat > stopped; }
expect_whole_report "a slow reader"
[ "$(wc -c < stopped)" -gt 2000000 ] || { echo "the report is too short to fill a pipe"; exit 1; }

# The outer timeout's signal is passed on as a second Ctrl-C, which ends the wait for a reader.
rm code
timeout --foreground --preserve-status --signal INT 4 $interrupted "$PROGRAM" $endless_sweep \
  > unread || echo $? > code
expect_code 130 "a second Ctrl-C"
