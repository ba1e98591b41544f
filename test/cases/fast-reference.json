{
  "duration": 30, "cycle": 60, "max_drift_ppm": 100, "uncertainty_limit": 0.2, "reference": "Oak",
  "network": {"to_reference": {"min": 0.03, "max": 0.03}, "from_reference": {"min": 0.05, "max": 0.05}},
  "intersections": [
    {
      "name": "Oak", "offset": 20, "drift_ppm": 10000,
      "main": {"green": 28, "walk": 7, "flashing": 14, "yellow": 4, "all_red": 2},
      "side": {"green": 20, "walk": 7, "flashing": 9, "yellow": 4, "all_red": 2}
    }
  ]
}
