{
  "duration": 290, "cycle": 60, "max_drift_ppm": 0, "uncertainty_limit": 0.2, "reference": "Oak",
  "network": {"to_reference": {"min": 0.03, "max": 0.03}, "from_reference": {"min": 0.05, "max": 0.05}},
  "intersections": [
    {
      "name": "Oak", "offset": 16, "drift_ppm": 0,
      "main": {"green": 28, "walk": 7, "flashing": 10, "yellow": 4, "all_red": 2},
      "side": {"green": 20, "walk": 7, "flashing": 9, "yellow": 4, "all_red": 2}
    },
    {
      "name": "Elm", "offset": 30, "drift_ppm": 0,
      "main": {"green": 28, "walk": 7, "flashing": 10, "yellow": 4, "all_red": 2},
      "side": {"green": 20, "walk": 7, "flashing": 9, "yellow": 4, "all_red": 2},
      "network": {"to_reference": {"min": 1, "max": 1}, "from_reference": {"min": 5.003, "max": 5.003}},
      "crashes": [{"at": 0.5, "lasts": 45.5}]
    }
  ],
  "plans": [
    {"name": "AM", "cycle": 80, "intersections": [
      {"name": "Elm", "offset": 55, "main": {"green": 46}, "side": {"green": 22}},
      {"name": "Oak", "offset": 40, "main": {"green": 44}, "side": {"green": 24}}
    ]}
  ],
  "schedule": [
    {"from": "00:00", "plan": "base"},
    {"from": "00:02", "plan": "AM"}
  ]
}
