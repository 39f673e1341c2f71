#!/bin/sh
# Stops a sweep partway by each signal, and checks its report against a sweep of that many trials.
set -eu

study=$(dirname "$0")/../examples/ocxo.json

stop_by() {
  signal=$1
  expected_code=$2
  code=0
  timeout --foreground --preserve-status --kill-after 60 --signal "$signal" 2 \
    "$PROGRAM" sweep "$study" --trials 9223372036854775807 --workers 2 --progress 100ms \
    > stopped 2> progress || code=$?
  [ "$code" = "$expected_code" ] || { echo "$signal: exit code $code"; exit 1; }
  grep -q '^trials .*, stopped early$' stopped
  grep -q ' trials; overruns ' progress

  completed=$(awk '$1 == "trials" { gsub(",", "", $2); print $2 }' stopped)
  "$PROGRAM" sweep "$study" --trials "$completed" > shorter
  sed 's/ of .*, stopped early$//' stopped | diff shorter -
}

stop_by INT 130
stop_by TERM 143
stop_by HUP 129
