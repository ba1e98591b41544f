{
  "duration": 3600,
  "seed": 1,
  "cycle": 90,
  "max_drift_ppm": 100,
  "uncertainty_limit": 0.2,
  "reference": "Oak",
  "network": {
    "to_reference": { "min": 0.01, "max": 0.04 },
    "from_reference": { "min": 0.06, "max": 0.2 },
    "loss_percent": 15,
    "repeat_percent": 5,
    "straggler_percent": 3
  },
  "intersections": [
    {
      "name": "Oak",
      "offset": 0,
      "main": { "green": 50, "walk": 10, "flashing": 14, "yellow": 4, "all_red": 2 },
      "side": { "green": 28, "walk": 7, "flashing": 18, "yellow": 4, "all_red": 2 },
      "crashes": [{ "at": 3000, "lasts": 45 }]
    },
    {
      "name": "Elm",
      "offset": 22,
      "main": { "green": 54, "walk": 10, "flashing": 12, "yellow": 4.5, "all_red": 1.5 },
      "side": { "green": 25, "walk": 7, "flashing": 18, "yellow": 3.5, "all_red": 1.5 },
      "outages": [{ "at": 600, "lasts": 1500 }]
    },
    {
      "name": "Maple",
      "offset": 47,
      "main": { "green": 46, "walk": 10, "flashing": 16, "yellow": 4, "all_red": 2 },
      "side": { "green": 32, "walk": 7, "flashing": 18, "yellow": 4, "all_red": 2 },
      "crashes": [{ "at": 1000, "lasts": 20 }]
    },
    {
      "name": "Pine",
      "offset": 71,
      "main": { "green": 52, "walk": 10, "flashing": 12, "yellow": 4, "all_red": 2 },
      "side": { "green": 27, "walk": 7, "flashing": 16, "yellow": 3.5, "all_red": 1.5 },
      "network": {
        "to_reference": { "min": 0.15, "max": 0.6 },
        "from_reference": { "min": 0.02, "max": 0.3 },
        "loss_percent": 50
      }
    }
  ]
}
