{
  "duration": 172000, "cycle": 60, "max_drift_ppm": 100, "uncertainty_limit": 0.2, "reference": "Oak",
  "network": {"to_reference": {"min": 0.03, "max": 0.03}, "from_reference": {"min": 0.05, "max": 0.05}},
  "intersections": [
    {
      "name": "Oak", "offset": 16, "drift_ppm": 0,
      "main": {"green": 28, "walk": 7, "flashing": 10, "yellow": 4, "all_red": 2},
      "side": {"green": 20, "walk": 7, "flashing": 9, "yellow": 4, "all_red": 2}
    },
    {
      "name": "Elm", "offset": 30, "drift_ppm": 0,
      "main": {"green": 28, "walk": 7, "flashing": 10, "yellow": 4, "all_red": 2},
      "side": {"green": 20, "walk": 7, "flashing": 9, "yellow": 4, "all_red": 2},
      "outages": [{"at": 21000, "lasts": 12600}]
    },
    {
      "name": "Pine", "offset": 51, "drift_ppm": 0,
      "main": {"green": 28, "walk": 7, "flashing": 10, "yellow": 4, "all_red": 2},
      "side": {"green": 20, "walk": 7, "flashing": 9, "yellow": 4, "all_red": 2}
    }
  ],
  "plans": [
    {"name": "AM", "cycle": 120, "intersections": [
      {"name": "Oak", "offset": 10, "main": {"green": 76}, "side": {"green": 32}},
      {"name": "Elm", "offset": 35, "main": {"green": 80}, "side": {"green": 28}},
      {"name": "Pine", "offset": 62, "main": {"green": 74}, "side": {"green": 34}}
    ]},
    {"name": "PM", "cycle": 100, "intersections": [
      {"name": "Pine", "offset": 5, "main": {"green": 60}, "side": {"green": 28}},
      {"name": "Elm", "offset": 31, "main": {"green": 62}, "side": {"green": 26}},
      {"name": "Oak", "offset": 57, "main": {"green": 58}, "side": {"green": 30}}
    ]}
  ],
  "schedule": [
    {"from": "06:30", "plan": "AM"},
    {"from": "09:00", "plan": "base"},
    {"from": "15:30", "plan": "PM"},
    {"from": "19:00", "plan": "base"}
  ]
}
