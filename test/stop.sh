#!/bin/sh
# Stops a sweep partway by each signal, and checks its report against a sweep of that many trials.
set -eu
. "$(dirname "$0")/helpers.sh"

for stop in INT:130 TERM:143 HUP:129; do
  stop_by "${stop%:*}" "${stop#*:}" sweep "$example" $endless --workers 2 --progress 100ms
  grep -q ' trials; overruns ' progress
  expect_report_of_shorter_run early 0 sweep "$example"
done
