{
  "duration": 19, "cycle": 60, "max_drift_ppm": 0, "uncertainty_limit": 0.2, "reference": "Oak",
  "poll_interval": 3,
  "network": {"to_reference": {"min": 0.03, "max": 0.03}, "from_reference": {"min": 0.05, "max": 0.05}},
  "intersections": [
    {
      "name": "Oak", "offset": 20, "drift_ppm": 0,
      "main": {"green": 28, "walk": 7, "flashing": 14, "yellow": 4, "all_red": 2},
      "side": {"green": 20, "walk": 7, "flashing": 9, "yellow": 4, "all_red": 2},
      "crashes": [{"at": 5, "lasts": 2}],
      "outages": [{"at": 2, "lasts": 5}]
    },
    {
      "name": "Elm", "offset": 25, "drift_ppm": 0,
      "main": {"green": 28, "walk": 7, "flashing": 14, "yellow": 4, "all_red": 2},
      "side": {"green": 20, "walk": 7, "flashing": 9, "yellow": 4, "all_red": 2},
      "crashes": [{"at": 15.05, "lasts": 2}],
      "outages": [{"at": 9.05, "lasts": 4}]
    }
  ]
}
