import ../forces
import ../probes
import ../sketches { Sketch }
import ./viewer

fn page_for(ride: Ride) -> Text {
  draw(ride, clearance.survey(ride, 50), forces.peaks(ride, 50), ride.seats[0])
}

fn has_only_finite_numbers(svg: Str) -> Bool {
  not svg.contains("NaN") and not svg.contains("Infinity")
}

test "a ride that stands still, with one car in the middle, can be drawn" {
  wheel = `
    "wheel": { "name": "<still>", "rpm": 0, "braking_limit": 1,
      "arms": [{ "length_mm": 0, "car": { "name": "Tom & <Jerry>", "radius_mm": 1 } }] }
    `
  svg = page_for(sketches.with_program(wheel))
  expect has_only_finite_numbers(svg) and svg.contains("there&#39;s only one car")
  expect svg.contains("Tom &amp; &lt;Jerry&gt; 1") and not svg.contains("<still>")
}

test "cars in the same place are drawn, and clashes that don't fit the page are counted" {
  wheel = `
    "wheel": { "name": "main", "rpm": 20, "braking_limit": 9, "repeat": 5,
      "arms": [{ "length_mm": 0, "car": { "name": "Car", "radius_mm": 1 } }] }
    `
  svg = page_for(sketches.with_program(wheel))
  expect has_only_finite_numbers(svg)
  expect svg.count("CLASH: Car ") == 6 and svg.contains(">4 more not listed.<")
}

table Alert | label: Str  | class: Str  | ms: Int | cars: Str {
  near_miss | "near miss" | "near-miss" | 5726    | "Hut 1.1 and Mill 2.1"
  clash     | "clash"     | "clash"     | 10_050  | "Hut 1.3 and Mill 2.2"
}

test "the cars, the strip and the notes all use the legend's alert" {
  (model, alert) = (sketches.crowded(), each(Alert.all))
  picture = viewer.show(model)
  label = picture.elements.find_where(element => element.text == alert.label)
    else panic("the legend has it")
  drawing = picture.elements[label - 1].get("href")

  var car = "", marked = List<Text>()
  for element in picture.elements {
    if element.tag == "title" { car = element.text }
    if not element.tracks.is_empty() and element.link(alert.ms) == drawing { marked.push(car) }
  }

  expect marked.join(" and ") == alert.cars

  color = picture.only("id", drawing.trim_prefix("#")).get("stroke")
  expect artwork.text().contains(".mark.{alert.class} \{ stroke: {color} }")
  expect artwork.text().contains(".halo.{alert.class} \{ stroke: {color} }")
  expect picture.all("class", "note {alert.class}")[0].text.contains(alert.cars)
}

test "a gentle ride's full-size arrow isn't labeled as no force" {
  wheel = `
    "wheel": { "name": "main", "rpm": 2, "braking_limit": 0.2,
      "arms": [{ "length_mm": 100, "car": { "name": "Car", "radius_mm": 10 } }] }
    `
  model = sketches.with_program(wheel, start_s: 15)
  expect viewer.show(model).legend_g() == 0.00045
}

test "at any scale, the legend and the force chart give the strongest force to 5%" {
  model = sketches.crowded_at_scale(each(0..30))
  picture = viewer.show(model)
  strongest = probes.force_from_path(model, model.seats[6], 9492).length()
  expect picture.legend_g().is_near(strongest, 0.05 * strongest)
  expect picture.all("text-anchor", "end")[0].text.words().get(2)?.to_float() == picture.legend_g()
}

type Step = Int where 1 <= it <= 3000

test "the picture has the report's warning and its figures, or else no warning" (
  sketch: Sketch,
  step_ms: Step,
) {
  model = sketch.build()
  if model.cars.size > 8 or model.schedule.end_ms > 60_000 { return }
  expect_warning_as_reported(model, step_ms)
}

test "the warning is shown however many findings there are" {
  model = sketches.ring(each("10", "25", "27"))
  expect_warning_as_reported(model, each(2, 2000, Int.max_value()))
}

test "the picture warns of a hidden near miss, unless a clash could hide too" {
  model = sketches.fenced()
  (step_ms, near_misses, clashes) = each((2, 0, 0), (10, 1, 0), (50, 0, 1))
  svg = draw(model, clearance.survey(model, step_ms), forces.peaks(model, 50), model.seats[0])
  expect (svg.count("hide a near miss"), svg.count("hide a clash")) == (near_misses, clashes)
  expect_warning_as_reported(model, step_ms)
}

fn expect_warning_as_reported(model: Ride, step_ms: Int) {
  survey = clearance.survey(model, step_ms)
  peaks = List.filled(model.seats.size, forces.Peak {})
  printed = report.text(model, survey, peaks)
  shown = viewer.parse(draw(model, survey, peaks, model.seats[0])).elements
    .filter(element => element.tag == "text")
    .map(element => element.text.replace("&#39;", "'"))
  if printed.contains("WARNING") {
    for line in printed.lines().last_items(2) { expect shown.has(line.trim()) }
  } else {
    expect not shown.any(text => text.contains("WARNING"))
  }
}
