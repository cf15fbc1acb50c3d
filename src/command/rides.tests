// Ride files that the tests of several subjects use.

pub const lone_hut = `
  { "name": "Lone Hut", "scale": 12, "program": { "start_s": 4, "cruise_s": 10, "stop_s": 5 },
    "wheel": { "name": "turntable", "rpm": "-27/2", "braking_limit": 3, "wait_s": 1.5,
      "arms": [{ "length_mm": 150, "car": { "name": "Hut", "radius_mm": 30 } }] } }
  `

// Four cars, with two seats each.
pub const benches = `
  { "name": "Benches", "scale": 24, "program": { "start_s": 2, "cruise_s": 3, "stop_s": 3 },
    "wheel": { "name": "turntable", "rpm": 6, "braking_limit": 3,
      "repeat": 4, "loading_positions": 4,
      "arms": [{ "length_mm": 120, "car": { "name": "Hut", "radius_mm": 30,
        "seats": [{ "out_mm": -15 }, { "out_mm": 15, "left_mm": 8, "facing_deg": 90 }] } }] } }
  `

// Each of its four cars clashes with its neighbors, and has a near miss with the one opposite.
pub const tight_ring = `
  { "name": "Tight Ring", "clearance_mm": 60,
    "program": { "start_s": 4, "cruise_s": 10, "stop_s": 5 },
    "wheel": { "name": "turntable", "rpm": 4, "braking_limit": 1, "repeat": 4,
      "arms": [{ "length_mm": 100, "car": { "name": "Hut", "radius_mm": 72 } }] } }
  `
