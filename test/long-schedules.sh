#!/bin/sh
# Runs the built program, $PROGRAM, with an entry for every minute of the day, and with very many
# plans, intersections or restarts. A run takes seconds, and would take minutes or gigabytes if each
# controller or each start had its own copy of the schedule, or each name were searched for.
set -e
. "$(dirname "$0")/timings.sh"

greens='"main": {"green": 76}, "side": {"green": 32}'

# Takes the duration, the number of intersections, the number of plans and the mean uptime.
expect_prompt_run() {
  awk -v duration="$1" -v nodes="$2" -v plans="$3" -v uptime="$4" \
    -v own="$timings" -v greens="$greens" 'BEGIN {
    printf "{\"duration\": %d, \"cycle\": 90, \"max_drift_ppm\": 100,", duration
    printf "\"uncertainty_limit\": 0.2, \"reference\": \"s1\","
    printf "\"random_crashes\": {\"mean_uptime\": %d, \"lasts\": 1}, \"intersections\": [", uptime
    for (n = 1; n <= nodes; n++)
      printf "%s{\"name\": \"s%d\", \"offset\": 0, %s}\n", (n > 1 ? "," : ""), n, own
    printf "], \"plans\": ["
    for (p = 1; p <= plans; p++) {
      printf "%s{\"name\": \"p%d\", \"cycle\": 120, \"intersections\": [", (p > 1 ? "," : ""), p
      for (n = nodes; n >= 1; n--)
        printf "{\"name\": \"s%d\", \"offset\": %d, %s}%s\n", n, p % 120, greens, (n > 1 ? "," : "")
      printf "]}"
    }
    printf "], \"schedule\": ["
    for (m = 0; m < 1440; m++)
      printf "%s{\"from\": \"%02d:%02d\", \"plan\": \"p%d\"}\n", (m ? "," : ""), m / 60, m % 60,
        plans - int(m / 20) % plans
    print "]}"
  }' > long.json
  timeout 60 "$PROGRAM" long.json --summary > out || { echo "$*: failed, or took over 60 s"; exit 1; }
  grep -qx 'Every rule held.' out
  [ "$(grep -c '^[0-9][0-9]:' out)" = 1440 ]
}

expect_prompt_run 31622400 2 3 100000
expect_prompt_run 2592000 2 20000 30
expect_prompt_run 60 50000 2 100000

# A longer flashing has each intersection look for that plan in the schedule, to set its hold.
greens='"main": {"green": 76, "walk": 20}, "side": {"green": 32, "walk": 5, "flashing": 24}'
expect_prompt_run 2592000 2 20000 100
expect_prompt_run 60 500 200 100000
