{
  "duration": 600,
  "cycle": 60,
  "max_drift_ppm": 100,
  "uncertainty_limit": 0.2,
  "reference": "Oak",
  "intersections": [
    {
      "name": "Oak",
      "offset": 0,
      "main": { "green": 30, "walk": 7, "flashing": 10, "yellow": 4, "all_red": 1 },
      "side": { "green": 20, "walk": 5, "flashing": 12, "yellow": 3, "all_red": 2 }
    },
    {
      "name": "Elm",
      "offset": 15,
      "main": { "green": 30, "walk": 7, "flashing": 10, "yellow": 4, "all_red": 1 },
      "side": { "green": 20, "walk": 5, "flashing": 12, "yellow": 3, "all_red": 2 },
      "drift_ppm": 2000
    }
  ]
}
