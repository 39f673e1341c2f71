#!/bin/sh
# Checks that a sweep keeps as many threads busy as it's told to, which no report would show.
set -eu
. "$(dirname "$0")/helpers.sh"

[ -d /proc/self/task ] || { echo "it needs /proc to look at threads" > "$SKIP_FILE"; exit 0; }

# Prints how many of the sweep's threads have each computed for at least $1 clock ticks.
threads_past() {
  cat /proc/"$(cat pid)"/task/*/stat | awk -v ticks="$1" '$14 >= ticks { n += 1 } END { print n + 0 }'
}

# It waits for time on the CPU and not on the clock, so a busy machine only makes it slower.
expect_threads() {
  expected=$1
  shift
  rm -f pid
  timeout --foreground 60 sh -c 'echo $$ > pid; exec "$@"' sh \
    "$PROGRAM" sweep "$example" $endless "$@" > report &
  sweep=$!
  until [ -s pid ]; do sleep 0.1; done
  while [ -d /proc/"$(cat pid)" ] && [ "$(threads_past 50)" -lt "$expected" ]; do sleep 0.1; done
  busy=$(threads_past 10)
  kill "$sweep" || true
  wait "$sweep" || true
  [ "$busy" = "$expected" ] || { echo "sweep $*: expected $expected busy threads, got $busy"; exit 1; }
}

# The runtime takes this as the number of cores.
export STET_CORES=2

expect_threads 2
expect_threads 1 --workers 1
expect_threads 3 --workers 3
