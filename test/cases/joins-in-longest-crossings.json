{
  "duration": 120, "cycle": 60, "max_drift_ppm": 0, "uncertainty_limit": 0.2, "reference": "Oak",
  "network": {"to_reference": {"min": 0.03, "max": 0.03}, "from_reference": {"min": 0.05, "max": 0.05}},
  "intersections": [
    {
      "name": "Oak", "offset": 20, "drift_ppm": 0,
      "main": {"green": 28, "walk": 7, "flashing": 14, "yellow": 4, "all_red": 2},
      "side": {"green": 20, "walk": 7, "flashing": 9, "yellow": 4, "all_red": 2}
    },
    {
      "name": "Elm", "offset": 15, "drift_ppm": 0,
      "main": {"green": 28, "walk": 7, "flashing": 14, "yellow": 4, "all_red": 2},
      "side": {"green": 20, "walk": 7, "flashing": 9, "yellow": 4, "all_red": 2},
      "outages": [{"at": 0, "lasts": 25}]
    }
  ],
  "plans": [
    {"name": "School", "cycle": 80, "intersections": [
      {"name": "Oak", "offset": 0, "main": {"green": 36}, "side": {"green": 32}},
      {"name": "Elm", "offset": 5, "main": {"green": 36}, "side": {"green": 32, "walk": 8, "flashing": 10}}
    ]}
  ],
  "schedule": [
    {"from": "00:00", "plan": "base"},
    {"from": "08:00", "plan": "School"}
  ]
}
