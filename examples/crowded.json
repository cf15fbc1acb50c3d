{
  "name": "Crowded Village",
  "scale": 20,
  "clearance_mm": 10,
  "program": { "start_s": 4, "cruise_s": 12, "stop_s": 4 },
  "wheel": {
    "name": "village", "rpm": 4, "braking_limit": 2,
    "arms": [
      { "length_mm": 135, "wheel": {
        "name": "green", "rpm": "-28/3", "braking_limit": 4, "repeat": 3, "loading_positions": 3,
        "arms": [{ "length_mm": 85, "car": { "name": "Hut", "radius_mm": 36, "seats": [
          { "out_mm": 20, "facing_deg": 180 }, { "out_mm": -20 }
        ] } }]
      } },
      { "length_mm": 135, "wheel": {
        "name": "millpond", "rpm": 6, "braking_limit": 4, "repeat": 2, "loading_positions": 2,
        "angle_deg": 90,
        "arms": [{ "length_mm": 78, "car": { "name": "Mill", "radius_mm": 39 } }]
      } },
      { "length_mm": 135, "wheel": {
        "name": "hill", "rpm": -5, "braking_limit": 4,
        "arms": [{ "length_mm": 45, "wheel": {
          "name": "pivot", "rpm": 15, "braking_limit": 6, "wait_s": 1,
          "arms": [{ "length_mm": 0, "car": { "name": "Manor", "radius_mm": 58,
            "seats": [{ "out_mm": 35 }] } }]
        } }]
      } }
    ]
  }
}
