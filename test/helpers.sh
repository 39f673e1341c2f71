# What the scripts here and in slow/ share. Each runs in an empty folder, with the built program's
# path in PROGRAM.

example=$(dirname "$0")/../examples/ocxo.json
endless="--trials 9223372036854775807"

# Runs a command, saves what it prints in the files out and err, and checks that it exits with $1.
expect_exit() {
  expected_code=$1
  shift
  code=0
  "$@" > out 2> err || code=$?
  if [ "$code" != "$expected_code" ]; then
    echo "$*: expected exit code $expected_code, but got $code: $(cat err)"
    exit 1
  fi
}

# Prints the number on the line of the report $2 that's labeled $1.
number() { awk -v label="$1" '$1 == label { gsub(",", "", $2); print $2 }' "$2"; }

# Sends the signal $1 after 2 s to the program, which gets the arguments after $2, and checks that
# it exits with $2. It leaves the report in the file stopped, and any progress in the file progress.
stop_by() {
  signal=$1
  signal_code=$2
  shift 2
  expect_exit "$signal_code" \
    timeout --foreground --preserve-status --kill-after 60 --signal "$signal" 2 "$PROGRAM" "$@"
  mv out stopped
  mv err progress
}

# Checks that the report in the file stopped says that it stopped for the reason $1, and is else
# that of a run of just its trials. That run gets the arguments after $2, and has to exit with $2.
# Its report is left in the file out.
expect_report_of_shorter_run() {
  reason=$1
  shorter_code=$2
  shift 2
  grep -q "^trials .*, stopped $reason\$" stopped
  expect_exit "$shorter_code" "$PROGRAM" "$@" --trials "$(number trials stopped)"
  sed "s/ of .*, stopped $reason\$//" stopped | diff out -
}

# Prints the example with so many edges that its report doesn't fit in a pipe, which the runtime
# enlarges to 1 MB.
wide_study() {
  echo "{ \"bucket_edges_ps\": [$(seq -s , 100 100 5000000)],"
  sed 1d "$example"
}
