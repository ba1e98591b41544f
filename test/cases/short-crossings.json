{
  "duration": 200, "cycle": 60, "max_drift_ppm": 100, "uncertainty_limit": 0.2, "reference": "Oak",
  "network": {"to_reference": {"min": 0.03, "max": 0.03}, "from_reference": {"min": 0.05, "max": 0.05}},
  "intersections": [
    {
      "name": "Oak", "offset": 20, "drift_ppm": 0,
      "main": {"green": 28, "walk": 7, "flashing": 14, "yellow": 4, "all_red": 2},
      "side": {"green": 20, "walk": 7, "flashing": 9, "yellow": 4, "all_red": 2}
    },
    {
      "name": "Elm", "offset": 25, "drift_ppm": 0,
      "main": {"green": 28, "walk": 7, "flashing": 14, "yellow": 4, "all_red": 2},
      "side": {"green": 20, "walk": 7, "flashing": 9, "yellow": 4, "all_red": 2}
    }
  ],
  "plans": [
    {"name": "Night", "cycle": 45, "intersections": [
      {"name": "Oak", "offset": 35, "main": {"green": 19, "walk": 4, "flashing": 12}, "side": {"green": 14, "walk": 4}},
      {"name": "Elm", "offset": 40, "main": {"green": 20, "walk": 4}, "side": {"green": 13, "walk": 4}}
    ]}
  ],
  "schedule": [
    {"from": "00:00", "plan": "base"},
    {"from": "00:01", "plan": "Night"}
  ]
}
