import ../sketches

fn page_for(ride: Ride) -> Text { draw(ride, clearance.survey(ride, 50), ride.seats[0]) }

fn has_only_finite_numbers(svg: Str) -> Bool {
  not svg.contains("NaN") and not svg.contains("Infinity")
}

test "a ride that stands still, with one car in the middle, can be drawn" {
  wheel = `
    "wheel": { "name": "<still>", "rpm": 0, "braking_limit": 1,
      "arms": [{ "length_mm": 0, "car": { "name": "Tom & <Jerry>", "radius_mm": 1 } }] }
    `
  svg = page_for(sketches.with_program(wheel))
  expect has_only_finite_numbers(svg) and svg.contains("there&#39;s only one car")
  expect svg.contains("Tom &amp; &lt;Jerry&gt; 1") and not svg.contains("<still>")
}

test "cars in the same place are drawn, and clashes that don't fit the page are counted" {
  wheel = `
    "wheel": { "name": "main", "rpm": 20, "braking_limit": 9, "repeat": 5,
      "arms": [{ "length_mm": 0, "car": { "name": "Car", "radius_mm": 1 } }] }
    `
  svg = page_for(sketches.with_program(wheel))
  expect has_only_finite_numbers(svg)
  expect svg.count("CLASH: Car ") == 6 and svg.contains("The report has 4 more.")
}
