{
  "name": "Two Cottages",
  "program": { "start_s": 4, "cruise_s": 20, "stop_s": 5 },
  "wheel": {
    "name": "turntable", "rpm": 4, "braking_limit": 1, "repeat": 2,
    "arms": [{ "length_mm": 150, "wheel": {
      "name": "spinner", "rpm": "-40/3", "braking_limit": 3,
      "arms": [{ "length_mm": 60, "car": { "name": "Rose", "radius_mm": 35 } }]
    } }]
  }
}
