{
  "duration": 86400,
  "cycle": 90,
  "max_drift_ppm": 100,
  "uncertainty_limit": 0.2,
  "reference": "Oak",
  "network": {
    "to_reference": { "min": 0.01, "max": 0.04 },
    "from_reference": { "min": 0.03, "max": 0.1 },
    "loss_percent": 5
  },
  "intersections": [
    {
      "name": "Oak",
      "offset": 0,
      "main": { "green": 50, "walk": 10, "flashing": 14, "yellow": 4, "all_red": 2 },
      "side": { "green": 28, "walk": 7, "flashing": 18, "yellow": 4, "all_red": 2 }
    },
    {
      "name": "Elm",
      "offset": 22,
      "main": { "green": 54, "walk": 10, "flashing": 12, "yellow": 4.5, "all_red": 1.5 },
      "side": { "green": 25, "walk": 7, "flashing": 18, "yellow": 3.5, "all_red": 1.5 },
      "outages": [{ "at": 54000, "lasts": 3600 }]
    },
    {
      "name": "Maple",
      "offset": 47,
      "main": { "green": 46, "walk": 10, "flashing": 16, "yellow": 4, "all_red": 2 },
      "side": { "green": 32, "walk": 7, "flashing": 18, "yellow": 4, "all_red": 2 },
      "crashes": [{ "at": 27000, "lasts": 40 }]
    },
    {
      "name": "Pine",
      "offset": 71,
      "main": { "green": 52, "walk": 10, "flashing": 12, "yellow": 4, "all_red": 2 },
      "side": { "green": 27, "walk": 7, "flashing": 16, "yellow": 3.5, "all_red": 1.5 }
    }
  ],
  "plans": [
    {
      "name": "AM",
      "cycle": 120,
      "intersections": [
        { "name": "Oak", "offset": 10, "main": { "green": 76 }, "side": { "green": 32 } },
        { "name": "Elm", "offset": 35, "main": { "green": 80 }, "side": { "green": 29 } },
        { "name": "Maple", "offset": 63, "main": { "green": 72 }, "side": { "green": 36 } },
        { "name": "Pine", "offset": 90, "main": { "green": 78 }, "side": { "green": 31 } }
      ]
    },
    {
      "name": "PM",
      "cycle": 110,
      "intersections": [
        { "name": "Oak", "offset": 80, "main": { "green": 66 }, "side": { "green": 32 } },
        { "name": "Elm", "offset": 55, "main": { "green": 70 }, "side": { "green": 29 } },
        { "name": "Maple", "offset": 27, "main": { "green": 62 }, "side": { "green": 36 } },
        { "name": "Pine", "offset": 0, "main": { "green": 68 }, "side": { "green": 31 } }
      ]
    },
    {
      "name": "Night",
      "cycle": 72,
      "intersections": [
        { "name": "Oak", "offset": 0, "main": { "green": 35 }, "side": { "green": 25 } },
        { "name": "Elm", "offset": 20, "main": { "green": 36 }, "side": { "green": 25 } },
        { "name": "Maple", "offset": 42, "main": { "green": 35 }, "side": { "green": 25 } },
        { "name": "Pine", "offset": 63, "main": { "green": 38 }, "side": { "green": 23 } }
      ]
    }
  ],
  "schedule": [
    { "from": "06:30", "plan": "AM" },
    { "from": "09:00", "plan": "base" },
    { "from": "15:30", "plan": "PM" },
    { "from": "19:00", "plan": "base" },
    { "from": "22:00", "plan": "Night" }
  ]
}
