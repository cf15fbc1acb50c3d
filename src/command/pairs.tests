// Which pairs of parts the command checks, and which it doesn't.
import server/scenarios
import ./openings
import ./rides
import ./tool { expect_report }

test "a car that's alone has nothing to be checked against" with scenarios {
  expect_report(rides.lone_hut, "", 0, openings.lone_hut, """
    Clearance: there's only one car.
    """)
}

test "an arm that sweeps through a car clashes" with scenarios {
  source = `
    { "name": "Long Arm", "program": { "start_s": 4, "cruise_s": 10, "stop_s": 5 },
      "wheel": { "name": "w", "rpm": 4, "braking_limit": 1, "arms": [
        { "length_mm": 100, "wheel": { "name": "s", "rpm": 12, "braking_limit": 3, "arms": [
          { "length_mm": 300, "width_mm": 20, "car": { "name": "Hut", "radius_mm": 30 } }
        ] } },
        { "length_mm": 100, "car": { "name": "Hut", "radius_mm": 30 } }
      ] } }
    `
  expect_report(source, "", 1, openings.long_arm, """
    Clearance: 1 clash and 0 near misses, with 5 mm wanted.
      CLASH: Hut 2 and arm 1.1 overlap by 40 mm at 4.5 s (too close 3 times)
      Sampled every 2 ms. A gap may be up to 1.090 mm less in between.
    """)
}

test "a car is checked against the arms of a wheel beside its own" with scenarios {
  source = `
    { "name": "Same Level", "program": { "start_s": 1, "cruise_s": 2, "stop_s": 1 },
      "wheel": { "name": "base", "rpm": 0, "braking_limit": 60, "arms": [
        { "length_mm": 100, "wheel": {
          "name": "east", "rpm": 0, "braking_limit": 60, "angle_deg": 180, "arms": [
            { "length_mm": 300, "width_mm": 20, "car": { "name": "Rose", "radius_mm": 20 } }
          ] } },
        { "length_mm": 100, "wheel": {
          "name": "west", "rpm": 0, "braking_limit": 60, "angle_deg": 90,
          "arms": [{ "length_mm": 33, "car": { "name": "Oak", "radius_mm": 20 } }] } }
      ] } }
    `
  expect_report(source, "", 0, openings.same_level, """
    Clearance: 0 clashes and 1 near miss, with 5 mm wanted.
      near miss: Oak 2.1 and arm 1.1 are 3 mm apart at 0 s
      Sampled every 2 ms. A gap may be up to 0.000 mm less in between.
    """)
}

test "a car isn't checked against shallower arms, or those on its own axle" with scenarios {
  source = `
    { "name": "Underneath", "program": { "start_s": 1, "cruise_s": 2, "stop_s": 1 },
      "wheel": { "name": "base", "rpm": 10, "braking_limit": 60, "arms": [
        { "length_mm": 200, "width_mm": 20, "wheel": {
          "name": "garden", "rpm": 30, "braking_limit": 60, "arms": [
            { "length_mm": 0, "car": { "name": "Tower", "radius_mm": 15 } },
            { "length_mm": 0, "wheel": { "name": "crown", "rpm": 30, "braking_limit": 60, "arms": [
              { "length_mm": 80, "width_mm": 10, "car": { "name": "Rose", "radius_mm": 20 } }
            ] } }
          ] } }
      ] } }
    `
  expect_report(source, "", 0, openings.underneath, """
    Clearance: 0 clashes and 0 near misses, with 5 mm wanted.
      closest: Tower 1.1 and Rose 1.2.1 are 45 mm apart at 0 s
      Sampled every 2 ms. A gap may be up to 1.592 mm less in between.
    """)
}

test "wheels that mesh can fall out of step as they brake, and then they clash" with scenarios {
  source = `
    { "name": "Egg Beater", "program": { "start_s": 4, "cruise_s": 10, "stop_s": 15 },
      "wheel": { "name": "base", "rpm": 0, "braking_limit": 3, "arms": [
        { "length_mm": 60, "wheel": {
          "name": "east", "rpm": 10, "braking_limit": 10, "repeat": 2, "loading_positions": 2,
          "arms": [{ "length_mm": 100, "car": { "name": "Hut", "radius_mm": 15 } }] } },
        { "length_mm": 60, "wheel": {
          "name": "west", "rpm": -10, "braking_limit": 10, "repeat": 2, "angle_deg": 90,
          "arms": [{ "length_mm": 100, "car": { "name": "Hut", "radius_mm": 15 } }] } }
      ] } }
    `
  expect_report(source, "", 1, openings.egg_beater, """
    Clearance: 4 clashes and 1 near miss, with 5 mm wanted.
      CLASH: Hut 1.1 and Hut 2.1 overlap by 26.052 mm at 23.596 s
      CLASH: Hut 2.1 and arm 1.1 overlap by 14.944 mm at 24.45 s (too close 2 times)
      CLASH: Hut 1.1 and arm 2.1 overlap by 14.905 mm at 23.61 s
      CLASH: Hut 2.2 and arm 1.2 overlap by 2.6 mm at 21.702 s
      near miss: Hut 1.2 and arm 2.2 are 4.188 mm apart at 20.138 s
      Sampled every 2 ms. A gap may be up to 0.210 mm less in between.
      WARNING: that's enough to hide a near miss.
    """)
}

test "a column clashes with cars, and with arms that are nested at least as deeply" with scenarios {
  source = `
    { "name": "Overreach", "program": { "start_s": 1, "cruise_s": 2, "stop_s": 1 },
      "wheel": { "name": "turntable", "rpm": 10, "braking_limit": 60, "column_radius_mm": 20,
        "arms": [
          { "length_mm": 60, "width_mm": 10, "wheel": {
            "name": "garden", "rpm": -30, "braking_limit": 60, "column_radius_mm": 8, "arms": [
              { "length_mm": 120, "width_mm": 6, "car": { "name": "Rose", "radius_mm": 15 } }
            ] } },
          { "length_mm": 60, "wheel": {
            "name": "well", "rpm": 0, "braking_limit": 60, "column_radius_mm": 8,
            "arms": [{ "length_mm": 0, "car": { "name": "Tower", "radius_mm": 4 } }] } }
        ] } }
    `
  expect_report(source, "", 1, openings.overreach, """
    Clearance: 6 clashes and 0 near misses, with 5 mm wanted.
      CLASH: Rose 1.1 and column 2 overlap by 23 mm at 1.5 s (too close 3 times)
      CLASH: main column and arm 1.1 overlap by 23 mm at 1.5 s (too close 3 times)
      CLASH: Rose 1.1 and Tower 2.1 overlap by 19 mm at 1.5 s (too close 3 times)
      CLASH: Rose 1.1 and arm 2.1 overlap by 15 mm at 1.5 s (too close 3 times)
      CLASH: column 2 and arm 1.1 overlap by 11 mm at 1.5 s (too close 3 times)
      CLASH: Tower 2.1 and arm 1.1 overlap by 7 mm at 1.5 s (too close 3 times)
      Sampled every 2 ms. A gap may be up to 1.131 mm less in between.
    """)
}

test "a column isn't checked against anything on its own axle" with scenarios {
  source = `
    { "name": "One Axle", "program": { "start_s": 1, "cruise_s": 2, "stop_s": 1 },
      "wheel": { "name": "base", "rpm": 5, "braking_limit": 60, "column_radius_mm": 30, "arms": [
        { "length_mm": 0, "wheel": {
          "name": "spinner", "rpm": 25, "braking_limit": 60, "column_radius_mm": 12, "arms": [
            { "length_mm": 0, "car": { "name": "Tower", "radius_mm": 15 } },
            { "length_mm": 100, "width_mm": 8, "car": { "name": "Rose", "radius_mm": 10 } }
          ] } }
      ] } }
    `
  expect_report(source, "", 0, openings.one_axle, """
    Clearance: 0 clashes and 0 near misses, with 5 mm wanted.
      closest: Rose 1.2 and main column are 60 mm apart at 0 s
      Sampled every 2 ms. A gap may be up to 0.629 mm less in between.
    """)
}

test "an arm that sweeps through a post clashes" with scenarios {
  source = `
    { "name": "Spinner", "program": { "start_s": 1, "cruise_s": 2, "stop_s": 1 },
      "posts": [{ "name": "lamp", "x_mm": 0, "y_mm": 50, "radius_mm": 3 }],
      "wheel": { "name": "spinner", "rpm": 30, "braking_limit": 60, "arms": [
        { "length_mm": 100, "width_mm": 8, "car": { "name": "Rose", "radius_mm": 10 } }
      ] } }
    `
  expect_report(source, "", 1, openings.spinner, """
    Clearance: 1 clash and 0 near misses, with 5 mm wanted.
      CLASH: arm 1 and lamp overlap by 7 mm at 1 s (too close 2 times)
      Sampled every 2 ms. A gap may be up to 0.629 mm less in between.
    """)
}

test "cars and arms clash with the fence, but posts don't" with scenarios {
  source = `
    { "name": "Fenced", "program": { "start_s": 1, "cruise_s": 2, "stop_s": 1 },
      "fence_radius_mm": 110,
      "posts": [
        { "name": "gate", "x_mm": 77, "y_mm": 78, "radius_mm": 5 },
        { "name": "sign", "x_mm": 80, "y_mm": 80, "radius_mm": 5 }
      ],
      "wheel": { "name": "base", "rpm": 0, "braking_limit": 60, "arms": [
        { "length_mm": 100, "width_mm": 16, "car": { "name": "Rose", "radius_mm": 10 } },
        { "length_mm": 100, "car": { "name": "Oak", "radius_mm": 10 } },
        { "length_mm": 150, "car": { "name": "Stray", "radius_mm": 10 } },
        { "length_mm": 95, "car": { "name": "Elm", "radius_mm": 10 } }
      ] } }
    `
  expect_report(source, "", 1, openings.fenced, """
    Clearance: 4 clashes and 1 near miss, with 5 mm wanted.
      CLASH: Stray 3 and fence overlap by 50 mm at 0 s
      CLASH: arm 3 and fence overlap by 40 mm at 0 s
      CLASH: Rose 1 and fence touch at 0 s
      CLASH: Oak 2 and fence touch at 0 s
      near miss: arm 1 and fence are 2 mm apart at 0 s
      Sampled every 2 ms. A gap may be up to 0.000 mm less in between.
    """)
}
