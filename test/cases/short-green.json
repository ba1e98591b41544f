{
  "duration": 600, "cycle": 60, "max_drift_ppm": 0, "uncertainty_limit": 0.2, "reference": "Oak",
  "network": {"to_reference": {"min": 0.03, "max": 0.03}, "from_reference": {"min": 0.05, "max": 0.05}},
  "intersections": [
    {
      "name": "Oak", "offset": 16, "drift_ppm": 0,
      "main": {"green": 28, "walk": 7, "flashing": 10, "yellow": 4, "all_red": 2},
      "side": {"green": 20, "walk": 7, "flashing": 9, "yellow": 4, "all_red": 2}
    },
    {
      "name": "Elm", "offset": 30, "drift_ppm": 0,
      "main": {"green": 28, "walk": 7, "flashing": 10, "yellow": 4, "all_red": 2},
      "side": {"green": 20, "walk": 7, "flashing": 9, "yellow": 4, "all_red": 2}
    }
  ],
  "plans": [
    {"name": "Night", "cycle": 50, "intersections": [
      {"name": "Oak", "offset": 0, "main": {"green": 20}, "side": {"green": 18}},
      {"name": "Elm", "offset": 10, "main": {"green": 23}, "side": {"green": 15}}
    ]}
  ],
  "schedule": []
}
