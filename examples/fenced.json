{
  "name": "Cottage Carousel",
  "scale": 24,
  "clearance_mm": 8,
  "program": { "start_s": 5, "cruise_s": 24, "stop_s": 6 },
  "fence_radius_mm": 370,
  "posts": [
    { "name": "canopy pole", "x_mm": 0, "y_mm": 350, "radius_mm": 6 },
    { "name": "ticket booth", "x_mm": -300, "y_mm": -300, "radius_mm": 40 }
  ],
  "wheel": {
    "name": "turntable", "rpm": 3.5, "braking_limit": 1, "repeat": 4, "loading_positions": 4,
    "column_radius_mm": 60,
    "arms": [
      { "length_mm": 200, "width_mm": 16, "wheel": {
        "name": "garden wheel", "rpm": "-35/2", "braking_limit": 3, "wait_s": 2,
        "column_radius_mm": 12,
        "arms": [
          { "length_mm": 92, "car": { "name": "Rose", "radius_mm": 38, "color": "#ef6f7b",
            "seats": [{ "out_mm": 22 }] } },
          { "length_mm": 92, "car": { "name": "Primrose", "radius_mm": 38, "color": "#f2b84b",
            "seats": [{ "out_mm": 22 }] } },
          { "length_mm": 92, "car": { "name": "Bluebell", "radius_mm": 38, "color": "#6fa8f0",
            "seats": [{ "out_mm": 22 }] } }
        ]
      } }
    ]
  }
}
