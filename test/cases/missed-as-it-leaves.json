{
  "duration": 4, "cycle": 60, "max_drift_ppm": 1000, "uncertainty_limit": 0.754, "reference": "Oak",
  "rejoin_uncertainty": 0.754, "poll_interval": 1,
  "network": {"to_reference": {"min": 0.03, "max": 0.03}, "from_reference": {"min": 1.466, "max": 1.466}},
  "intersections": [
    {
      "name": "Oak", "offset": 20, "drift_ppm": 0,
      "main": {"green": 28, "walk": 7, "flashing": 14, "yellow": 4, "all_red": 2},
      "side": {"green": 20, "walk": 7, "flashing": 9, "yellow": 4, "all_red": 2}
    },
    {
      "name": "Elm", "offset": 40, "drift_ppm": 0,
      "main": {"green": 28, "walk": 7, "flashing": 14, "yellow": 4, "all_red": 2},
      "side": {"green": 20, "walk": 7, "flashing": 9, "yellow": 4, "all_red": 2},
      "outages": [{"at": 3, "lasts": 9}]
    }
  ]
}
