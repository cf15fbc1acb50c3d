// No two seats may have the same name, and nor may two parts.
import server/scenarios
import ./openings
import ./tool { expect_report, preview, refusal }

const two_huts = `
  { "name": "Two Huts", "program": { "start_s": 1, "cruise_s": 2, "stop_s": 1 },
    "wheel": { "name": "base", "rpm": 5, "braking_limit": 5, "arms": [
      { "length_mm": 100, "car": { "name": "Hut", "radius_mm": 20, "seats": SEATS } },
      { "length_mm": 200, "car": { "name": "Hut 1 seat", "radius_mm": 20 } }
    ] } }
  `

test "a ride in which two seats get the same name is refused" with scenarios {
  expect preview(two_huts.replace("SEATS", `[{}, { "out_mm": 10 }]`))
    == refusal(`ride.json: two seats would be named "Hut 1 seat 2"`)
}

test "a name that only looks like another car's seat is accepted" with scenarios {
  expect_report(two_huts.replace("SEATS", `[{}]`), "", 0, openings.two_huts, """
    Clearance: 0 clashes and 0 near misses, with 5 mm wanted.
      closest: Hut 1 and Hut 1 seat 2 are 260 mm apart at 0 s
      Sampled every 2 ms. A gap may be up to 0.210 mm less in between.
    """)
}

// One car on one arm, with any more fields for the ride and for its wheel.
fn spinner(ride_fields: Str, wheel_fields: Str = "", car: Str = "Rose") -> Text {
  """
    \{ "name": "Spinner", {ride_fields} "program": \{ "start_s": 1, "cruise_s": 2, "stop_s": 1 },
      "wheel": \{ "name": "spinner", "rpm": 30, "braking_limit": 60, {wheel_fields}
        "arms": [\{ "length_mm": 100, "car": \{ "name": "{car}", "radius_mm": 10 } }] } }
    """
}

fn posts_named(names: [Str]) -> Text {
  posts = names.map(name => `{ "x_mm": 200, "y_mm": 0, "radius_mm": 10, "name": "` + name + `" }`)
  "\"posts\": [{posts.join(", ")}],"
}

const a_fence = `"fence_radius_mm": 300,`
const a_column = `"column_radius_mm": 5,`

test "a ride is refused if two parts share a name" with scenarios {
  (source, name) = each(
    (spinner(posts_named(["Rose 1"])), "Rose 1"),
    (spinner(posts_named(["arm 1"])), "arm 1"),
    (spinner(posts_named(["lamp", "sign", "lamp"])), "lamp"),
    (spinner(posts_named(["fence"]) + a_fence), "fence"),
    (spinner(posts_named(["main column"]), a_column), "main column"),
    (spinner(a_fence, car: "arm"), "arm 1"),
    (spinner("", a_column, car: "arm"), "arm 1"),
    (spinner("", car: "arm"), "arm 1"),
    (
      spinner(posts_named([]), car: "arm").replace(`"length_mm"`, `"width_mm": 8, "length_mm"`),
      "arm 1",
    ),
  )

  expect preview(source) == refusal("ride.json: two parts would be named \"{name}\"")
}

test "a part may have the name of one that isn't there" with scenarios {
  expect preview(spinner(posts_named(["fence", "main column", "arm 2", "Rose"]))).exit_code == 0
}
