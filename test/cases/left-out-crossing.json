{
  "duration": 250, "cycle": 60, "max_drift_ppm": 0, "uncertainty_limit": 0.2, "reference": "Oak",
  "network": {"to_reference": {"min": 0.03, "max": 0.03}, "from_reference": {"min": 0.05, "max": 0.05}},
  "intersections": [
    {
      "name": "Oak", "offset": 20, "drift_ppm": 0,
      "main": {"green": 28, "walk": 7, "flashing": 14, "yellow": 4, "all_red": 2},
      "side": {"green": 20, "walk": 7, "flashing": 9, "yellow": 4, "all_red": 2}
    }
  ],
  "plans": [
    {"name": "School", "cycle": 80, "intersections": [
      {"name": "Oak", "offset": 0, "main": {"green": 40, "walk": 15.5}, "side": {"green": 28, "flashing": 12}}
    ]},
    {"name": "AM", "cycle": 80, "intersections": [
      {"name": "Oak", "offset": 0, "main": {"green": 44}, "side": {"green": 24, "walk": 10}}
    ]}
  ],
  "schedule": [
    {"from": "00:00", "plan": "base"},
    {"from": "00:01", "plan": "School"},
    {"from": "00:02", "plan": "AM"}
  ]
}
