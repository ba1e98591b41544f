{
  "duration": 150, "cycle": 60, "max_drift_ppm": 0, "uncertainty_limit": 0.2, "reference": "Oak",
  "network": {"to_reference": {"min": 0.03, "max": 0.03}, "from_reference": {"min": 0.05, "max": 0.05}},
  "intersections": [
    {
      "name": "Oak", "offset": 20, "drift_ppm": 0,
      "main": {"green": 28, "walk": 7, "flashing": 14, "yellow": 4, "all_red": 2},
      "side": {"green": 20, "walk": 7, "flashing": 9, "yellow": 4, "all_red": 2}
    },
    {
      "name": "Elm", "offset": 25, "drift_ppm": 0,
      "main": {"green": 28, "walk": 7, "flashing": 14, "yellow": 4, "all_red": 2},
      "side": {"green": 20, "walk": 7, "flashing": 9, "yellow": 4, "all_red": 2},
      "outages": [{"at": 0, "lasts": 150}]
    }
  ],
  "plans": [
    {"name": "AM", "cycle": 80, "intersections": [
      {"name": "Oak", "offset": 0, "main": {"green": 36}, "side": {"green": 32}},
      {"name": "Elm", "offset": 5, "main": {"green": 36, "walk": 10, "flashing": 8}, "side": {"green": 32, "walk": 5}}
    ]},
    {"name": "PM", "cycle": 80, "intersections": [
      {"name": "Oak", "offset": 0, "main": {"green": 36}, "side": {"green": 32}},
      {"name": "Elm", "offset": 5, "main": {"green": 36, "flashing": 16}, "side": {"green": 32, "flashing": 10}}
    ]},
    {"name": "Fair", "cycle": 80, "intersections": [
      {"name": "Oak", "offset": 0, "main": {"green": 36}, "side": {"green": 32}},
      {"name": "Elm", "offset": 5, "main": {"green": 36, "walk": 20}, "side": {"green": 32, "flashing": 20}}
    ]}
  ],
  "schedule": [
    {"from": "08:00", "plan": "AM"},
    {"from": "15:00", "plan": "PM"},
    {"from": "16:00", "plan": "base"}
  ]
}
