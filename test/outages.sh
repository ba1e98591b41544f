#!/bin/sh
# Runs the built program, $PROGRAM, on a month in which the reference's link drops every 10 seconds.
set -e

main='"main": {"green": 50, "walk": 10, "flashing": 14, "yellow": 4, "all_red": 2}'
side='"side": {"green": 28, "walk": 7, "flashing": 18, "yellow": 4, "all_red": 2}'
outages=$(seq 5 10 2592000 | sed 's/.*/{"at": &, "lasts": 2}/' | paste -sd,)
cat > flaky.json <<END
{
  "duration": 2592000, "cycle": 90, "max_drift_ppm": 100, "uncertainty_limit": 0.2,
  "reference": "Oak",
  "intersections": [
    {"name": "Oak", "offset": 0, $main, $side, "outages": [$outages]},
    {"name": "Elm", "offset": 20, $main, $side},
    {"name": "Ash", "offset": 40, $main, $side}
  ]
}
END

# It takes about a second.
timeout 30 "$PROGRAM" flaky.json --summary > out || { echo "failed, or took over 30 s"; exit 1; }
grep -qx 'Every rule held.' out
