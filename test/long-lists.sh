#!/bin/sh
# Runs the built program, $PROGRAM, with each list in a scenario made very long. A run takes about a
# second, and would take minutes if its events each searched the list.
set -e
. "$(dirname "$0")/timings.sh"

plan="\"offset\": 0, $timings"
month=2592000

# Takes a name for the case, the duration and the reference's name, and reads the intersections.
expect_prompt_run() {
  cat > long.json <<END
{
  "duration": $2, "cycle": 90, "max_drift_ppm": 100, "uncertainty_limit": 0.2, "reference": "$3",
  "intersections": [$(paste -sd,)]
}
END
  timeout 30 "$PROGRAM" long.json --summary > out || { echo "$1: failed, or took over 30 s"; exit 1; }
  grep -qx 'Every rule held.' out
}

for list in crashes outages; do
  for reference in Oak Elm; do
    for times in "5 10 $month" "$((month - 5)) -10 0"; do
      windows=$(seq $times | sed 's/.*/{"at": &, "lasts": 2}/' | paste -sd,)
      expect_prompt_run "$list at Oak ($times), with $reference as reference" $month $reference <<END
{"name": "Oak", $plan, "$list": [$windows]}
{"name": "Elm", $plan}
END
    done
  done
done

seq 50000 | sed "s/.*/{\"name\": \"s&\", $plan}/" | expect_prompt_run intersections 60 s50000

# Half of those intersections are named, each with an --only of its own.
only=$(seq 2 2 50000 | sed 's/.*/--only s&/')
timeout 30 "$PROGRAM" long.json $only > out || { echo "--only: failed, or took over 30 s"; exit 1; }
[ "$(grep -c STARTS out)" = 25000 ]
