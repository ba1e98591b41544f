{
  "duration": 7200, "cycle": 60, "max_drift_ppm": 100, "uncertainty_limit": 0.2, "reference": "Oak",
  "network": {"loss_percent": 20, "repeat_percent": 10, "straggler_percent": 5},
  "intersections": [
    {
      "name": "Oak", "offset": 20, "drift_ppm": 0,
      "main": {"green": 28, "walk": 7, "flashing": 14, "yellow": 4, "all_red": 2},
      "side": {"green": 20, "walk": 7, "flashing": 9, "yellow": 4, "all_red": 2}
    },
    {
      "name": "Elm", "offset": 25,
      "main": {"green": 28, "walk": 7, "flashing": 14, "yellow": 4, "all_red": 2},
      "side": {"green": 20, "walk": 7, "flashing": 9, "yellow": 4, "all_red": 2}
    },
    {
      "name": "Pine", "offset": 40,
      "main": {"green": 28, "walk": 7, "flashing": 14, "yellow": 4, "all_red": 2},
      "side": {"green": 20, "walk": 7, "flashing": 9, "yellow": 4, "all_red": 2},
      "outages": [{"at": 600, "lasts": 1500}]
    }
  ],
  "seed": 2,
  "plans": [
    {"name": "School", "cycle": 80, "intersections": [
      {"name": "Oak", "offset": 0, "main": {"green": 36}, "side": {"green": 32}},
      {"name": "Elm", "offset": 5, "main": {"green": 36}, "side": {"green": 32, "walk": 8, "flashing": 10}},
      {"name": "Pine", "offset": 30, "main": {"green": 40}, "side": {"green": 28}}
    ]}
  ],
  "schedule": [
    {"from": "00:30", "plan": "School"},
    {"from": "01:30", "plan": "base"}
  ],
  "random_crashes": {"mean_uptime": 2400, "lasts": 20}
}
