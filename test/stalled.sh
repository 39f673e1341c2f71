#!/bin/sh
# Stops sweeps whose output is read late or not at all.
set -eu

# It has enough edges that its report doesn't fit in a pipe, which the runtime enlarges to 1 MB.
{
  echo "{ \"bucket_edges_ps\": [$(seq -s , 100 100 5000000)],"
  sed 1d "$(dirname "$0")/../examples/ocxo.json"
} > study.json

# Presses Ctrl-C after 2 s, and kills the sweep if it's still running 30 s later.
interrupted="timeout --foreground --preserve-status --kill-after 30 --signal INT 2"
endless="sweep study.json --trials 9223372036854775807 --workers 2"

expect_code() {
  [ "$(cat code)" = "$1" ] || { echo "$2: exit code $(cat code)"; exit 1; }
}

expect_whole_report() {
  expect_code 130 "$1"
  completed=$(awk '$1 == "trials" { gsub(",", "", $2); print $2 }' stopped)
  "$PROGRAM" sweep study.json --trials "$completed" > shorter
  sed 's/ of .*, stopped early$//' stopped | diff shorter -
}

# This pipe is held open and never read.
mkfifo unread
exec 3<> unread

$interrupted "$PROGRAM" $endless --progress 1us > stopped 2> unread || echo $? > code
expect_whole_report "unread progress"

rm code
{ $interrupted "$PROGRAM" $endless || echo $? > code; } | { sleep 9; cat > stopped; }
expect_whole_report "a slow reader"
[ "$(wc -c < stopped)" -gt 2000000 ] || { echo "the report is too short to fill a pipe"; exit 1; }

# The outer timeout's signal is passed on as a second Ctrl-C, which ends the wait for a reader.
rm code
timeout --foreground --preserve-status --signal INT 4 $interrupted "$PROGRAM" $endless > unread \
  || echo $? > code
expect_code 130 "a second Ctrl-C"
