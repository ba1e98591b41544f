{
  "duration": 60, "cycle": 60, "max_drift_ppm": 0, "uncertainty_limit": 0.2, "reference": "Oak",
  "network": {"to_reference": {"min": 0.03, "max": 0.03}, "from_reference": {"min": 0.05, "max": 0.05}},
  "intersections": [
    {
      "name": "Oak", "offset": 20, "drift_ppm": 0,
      "main": {"green": 28, "walk": 7, "flashing": 14, "yellow": 4, "all_red": 2},
      "side": {"green": 20, "walk": 7, "flashing": 9, "yellow": 4, "all_red": 2},
      "network": {}
    },
    {
      "name": "Elm", "offset": 25, "drift_ppm": 0,
      "main": {"green": 28, "walk": 7, "flashing": 14, "yellow": 4, "all_red": 2},
      "side": {"green": 20, "walk": 7, "flashing": 9, "yellow": 4, "all_red": 2}
    }
  ],
  "plans": [
    {"name": "School", "cycle": 80, "intersections": [
      {"name": "Oak", "offset": 0, "main": {"green": 36}, "side": {"green": 32}},
      {"name": "Elm", "offset": 80, "main": {"green": 36}, "side": {"green": 32, "walk": 8, "flashing": 10}}
    ]}
  ],
  "schedule": [
    {"from": "08:00", "plan": "Nope"}
  ]
}
