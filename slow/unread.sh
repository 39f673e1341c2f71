#!/bin/sh
# Checks that a stopped run waits a minute for its report to be read, and then ends by its signal.
set -eu
. "$(dirname "$0")/../test/helpers.sh"

wide_study > study.json

# The signal comes during the trials of the first run, and while the second's report is waiting.
for trials in 9223372036854775807 10; do
  # This pipe is held open and never read.
  mkfifo "unread$trials"
  exec 3<> "unread$trials"

  started=$(date +%s)
  code=0
  timeout --foreground --preserve-status --kill-after 75 --signal TERM 5 \
    "$PROGRAM" sweep study.json --trials "$trials" >&3 2> err || code=$?
  [ "$code" = 143 ] || { echo "$trials trials: exit code $code"; exit 1; }
  [ $(($(date +%s) - started)) -ge 65 ] || { echo "$trials trials: it gave up early"; exit 1; }
  grep -q 'the report is incomplete' err
done
