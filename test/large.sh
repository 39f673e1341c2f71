#!/bin/sh
# Runs a study with a reading for every second of a day, one with a million buckets, and one with
# 50,000 profiles.
set -eu

# Prints a study whose temperature rises evenly all day, with a reading every $1 seconds and a
# bucket every $2 picoseconds.
study() {
  awk -v step="$1" -v width="$2" 'BEGIN {
    printf "{\"budget_ps\": 1500000, \"holdover_seconds\": 86400,"
    printf "\"frequency_error_ppb\": {\"sigma\": 0.01}, \"aging_ppb_per_day\": {\"sigma\": 0.01},"
    printf "\"temperature_ppb_per_c\": {\"sigma\": 0.002}, \"bucket_edges_ps\": [0"
    for (edge = width; edge < 5000000; edge += width) printf ",%d", edge
    printf "], \"profiles\": [{\"name\": \"ramp\", \"readings\": [[0, 20]"
    for (time = step; time <= 86400; time += step) printf ",[%d, %.4f]", time, 20 + time / 10000
    printf "]}]}"
  }'
}

# It's the same ramp, so 86,400 steps have to give the results of one.
study 86400 250000 > coarse.json
study 1 250000 > fine.json
"$PROGRAM" sweep coarse.json --trials 5000 > coarse
"$PROGRAM" sweep fine.json --trials 5000 > fine
diff coarse fine

# An overrun limit ends it at the same trial too, long before the trials would run out.
"$PROGRAM" sweep coarse.json --max-overruns 100 --trials 1000000000 > coarse
"$PROGRAM" sweep fine.json --max-overruns 100 --trials 1000000000 > fine
diff coarse fine
grep -q '^overruns    100 ' fine

# The printed buckets add up to the trials, and those above the budget to the overruns.
study 86400 5 > buckets.json
"$PROGRAM" sweep buckets.json > report
tr -d , < report | awk '
  $1 == "overruns" { overruns = $2 }
  $4 ~ /%$/ { buckets += 1; trials += $3; if ($1 > 1500000) above += $3 }
  END { exit !(buckets == 1000001 && trials == 500000 && above == overruns && above > 0) }
'

# Qualifying finds the same times in 86,400 steps as in one.
"$PROGRAM" qualify coarse.json --target 1% --trials 5000 > coarse || [ $? = 4 ]
"$PROGRAM" qualify fine.json --target 1% --trials 5000 > fine || [ $? = 4 ]
diff coarse fine

# Each of 50,000 profiles gets its row, and the rows add up.
awk 'BEGIN {
  printf "{\"budget_ps\": 1500000, \"holdover_seconds\": 86400, \"aging_ppb_per_day\": {},"
  printf "\"frequency_error_ppb\": {\"sigma\": 0.01}, \"temperature_ppb_per_c\": {}, \"profiles\": ["
  for (n = 0; n < 50000; n++) printf "%s{\"name\": \"site\", \"readings\": [[0, 20], [86400, 30]]}", n ? "," : ""
  printf "]}"
}' > profiles.json
"$PROGRAM" qualify profiles.json --target 90% > report || [ $? = 5 ]
tr -d , < report | awk '
  $1 == "overruns" { overruns = $2 }
  $1 == "site" { rows += 1; trials += $2; above += $3 }
  END { exit !(rows == 50000 && trials == 500000 && above == overruns && above > 0) }
'
