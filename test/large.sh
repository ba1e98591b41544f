#!/bin/sh
# Runs the built program, $PROGRAM, for the longest time that a scenario allows, and on a corridor
# of a thousand intersections.
set -e
. "$(dirname "$0")/timings.sh"

# Prints a scenario with this duration and this many followers.
scenario() {
  cat <<END
{
  "duration": $1, "cycle": 90, "max_drift_ppm": 100, "uncertainty_limit": 0.05, "reference": "s0",
  "network": {"loss_percent": 30, "repeat_percent": 10, "straggler_percent": 10},
  "random_crashes": {"mean_uptime": 20000, "lasts": 400},
  "intersections": [
END
  for i in $(seq "$2"); do echo "{\"name\": \"s$i\", \"offset\": $((i % 90)), $timings},"; done
  echo "{\"name\": \"s0\", \"offset\": 0, $timings}]}"
}

scenario 31622400 3 > year.json
"$PROGRAM" year.json --summary > out
grep -qx 'Every rule held.' out

scenario 14400 999 > wide.json
"$PROGRAM" wide.json --summary > out
grep -qx 'Every rule held.' out
[ "$(grep -c '^s[0-9]' out)" = 1000 ]
