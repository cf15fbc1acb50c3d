const cottages: Str = embed "../examples/cottages.json"

fn refusal(source: Str) -> Text {
  _ = parse(source) catch e { return "{e}" }
  "accepted"
}

test "the example is read" {
  wheels = parse(cottages).wheel.family()
  expect wheels.map(wheel => "{wheel.name} {wheel.rpm}") == ["turntable 7/2", "garden wheel -35/2"]
  expect wheels[1].arms.size == 3
}

table Mistake | right: Str               | wrong: Str                                | reason: Str {
  misspelled  | `"wait_s"`               | `"wiat_s"`                                | "wiat_s"
  no_brakes   | `"braking_limit": 3`     | `"braking_limit": 0`                      | "wheel.arms[0].wheel.braking_limit"
  no_ramp     | `"start_s": 5`           | `"start_s": 0`                            | "program.start_s"
  bad_speed   | `"-35/2"`                | `"35/0"`                                  | "or a fraction"
  odd_stops   | `"loading_positions": 4` | `"loading_positions": 3`                  | "must divide repeat"
  bare_arm    | `{ "length_mm": 200,`    | `{ "length_mm": 1 }, { "length_mm": 200,` | "a car or a wheel"
  thin_arm    | `"length_mm": 200`       | `"length_mm": 200, "width_mm": -1`        | "wheel.arms[0].width_mm"
  no_column   | `"wait_s": 2`            | `"column_radius_mm": 0`                   | "wheel.column_radius_mm"
  loose_seat  | `"out_mm": 22`           | `"out_mm": 39`                            | "a seat is outside its car"
  blank_name  | `"Rose"`                 | `" "`                                     | "one line of text"
  two_lines   | `"Rose"`                 | `"Ro\nse"`                                | "one line of text"
}

test "each mistake is refused with its reason" {
  mistake = each(Mistake.all)
  expect refusal(cottages.replace(mistake.right, mistake.wrong)).contains(mistake.reason)
}

const fenced = `
  "fence_radius_mm": 370,
  "posts": [{ "name": "lamp", "x_mm": -1000000, "y_mm": 1000000, "radius_mm": 6 }],
  "scale"
  `

table FixedMistake | right: Str         | wrong: Str     | reason: Str {
  no_fence         | "370"              | "0"            | "fence_radius_mm"
  no_post          | ": 6"              | ": 0"          | "posts[0].radius_mm"
  far_left         | "-1000000"         | "-1000000.001" | "posts[0].x_mm"
  far_up           | " 1000000"         | " 1000000.001" | "posts[0].y_mm"
  no_place         | `"y_mm": 1000000,` | ""             | "y_mm"
  no_name          | "lamp"             | " "            | "one line of text"
}

test "so is each mistake in a post or the fence" {
  mistake = each(FixedMistake.all)
  expect refusal(cottages.replace(`"scale"`, fenced)) == "accepted"
  expect refusal(cottages.replace(`"scale"`, fenced.replace(mistake.right, mistake.wrong)))
    .contains(mistake.reason)
}
