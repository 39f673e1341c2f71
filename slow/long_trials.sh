#!/bin/sh
# Stops runs whose trials in hand can take minutes to finish: they have a reading for every second
# of a year, and 256 workers share one core. It needs taskset, and 500 MB of disk.
set -eu
. "$(dirname "$0")/../test/helpers.sh"

{
  sed '/"profiles"/,$d; s/86400/31536000/' "$example"
  printf '"profiles": [{ "name": "year", "readings": [[0, 20]'
  awk 'BEGIN { for (time = 1; time <= 31536000; time++) printf ",[%d, 20]", time }'
  printf ']}]}'
} > year.json

# Presses Ctrl-C once progress has counted some trials. $1 is the exit code of an unstopped run.
expect_whole_report() {
  unstopped_code=$1
  shift
  : > progress
  timeout --foreground --preserve-status --signal KILL 1800 \
    taskset -c 0 "$PROGRAM" "$@" --workers 256 --progress 1s > stopped 2> progress &
  run=$!
  until grep -q '^[1-9]' progress; do kill -0 "$run"; sleep 0.1; done
  kill -INT "$run"
  signaled=$(date +%s)
  code=0
  wait "$run" || code=$?
  echo "$1 stopped in $(($(date +%s) - signaled)) s"
  [ "$code" = 130 ] || { echo "$1: exit code $code"; exit 1; }

  completed=$(number trials stopped)
  tr -d , < progress | awk -v completed="$completed" '$2 != "of" || $1 > completed { exit 1 }'
  expect_report_of_shorter_run early "$unstopped_code" "$@"
}

expect_whole_report 0 sweep year.json
expect_whole_report 4 qualify year.json --target 1%
