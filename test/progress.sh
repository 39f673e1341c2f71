#!/bin/sh
# Checks the lines that --progress prints against sweeps of that many trials.
set -eu
. "$(dirname "$0")/helpers.sh"

# Turns a report's heading into the line that --progress would print for it.
as_progress() {
  awk '
    $1 == "trials" { printf "%s of 20,000,000 trials", $2 }
    $1 == "overruns" || $1 ~ /^p[0-9]/ { $1 = $1; printf "; %s", $0 }
    END { print "" }
  '
}

# One worker runs the trials in order, so each snapshot is of the first so many.
"$PROGRAM" sweep "$example" --trials 20000000 --workers 1 --progress 50ms > watched 2> progress
grep -v '^0 of' progress | sed -n '1,2p;$p' > lines
[ -s lines ] || { echo "no progress was printed"; exit 1; }
while read -r line; do
  "$PROGRAM" sweep "$example" --trials "$(echo "${line%% *}" | tr -d ,)" | as_progress
done < lines | diff lines -

# Watching doesn't change the report, and without the option there's no progress.
"$PROGRAM" sweep "$example" --trials 20000000 > unwatched 2> quiet
diff watched unwatched
diff /dev/null quiet

# Nor is there any before the first interval has passed.
"$PROGRAM" sweep "$example" --trials 20000000 --progress 1h > unwatched 2> quiet
diff /dev/null quiet
