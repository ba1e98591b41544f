{
  "duration": 90,
  "cycle": 60,
  "max_drift_ppm": 100,
  "uncertainty_limit": 0.2,
  "reference": "Oak",
  "intersections": [
    {
      "name": "Oak",
      "offset": 20,
      "main": { "green": 28, "walk": 7, "flashing": 14, "yellow": 4, "all_red": 2 },
      "side": { "green": 20, "walk": 7, "flashing": 9, "yellow": 4, "all_red": 2 }
    },
    {
      "name": "Elm",
      "offset": 25,
      "main": { "green": 28, "walk": 7, "flashing": 14, "yellow": 4, "all_red": 2 },
      "side": { "green": 20, "walk": 7, "flashing": 9, "yellow": 4, "all_red": 2 }
    }
  ]
}
