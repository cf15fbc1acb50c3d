import ../clearance
import ../sketches { Abrupt }
import ./page
import ./viewer

test "the picture names the strongest of the report's peaks that its frames miss" (abrupt: Abrupt) {
  model = abrupt.build()
  if model.cars.size > 6 or model.schedule.end_ms > 60_000 { return }
  (picture, peaks) = (viewer.show(model), forces.peaks(model, 10))
  frames =
    List.filled_by(picture.duration_ms / picture.frame_ms, at => model.at(at * picture.frame_ms))
  lines = report.text(model, clearance.survey(model, 1000), peaks)
    .lines()
    .filter(line => line.contains(" g at "))
    .map(line => copy line)

  var strongest = 0.0, expected = List<Text>()
  for index, seat in model.seats {
    // The report's peaks are rounded to six places.
    least_g = peaks[index].g - 0.0000005
    if frames.any(frame => 1.1 * forces.felt(model, frame.seat(seat)).length() >= least_g) {
      continue
    }

    [_, _, figure, "g", "at", time, ..] =
      lines[index].words().list() else panic("not a seat's line")
    if figure.to_float() is some(g) and g > strongest {
      strongest = g
      expected = ["Too brief to draw: {figure} g on {seat.name} at {time} s."]
    }
  }

  expect force_warnings(picture) == expected
}

fn force_warnings(picture: viewer.Picture) -> List<Text> {
  picture.elements.map(element => element.text).filter(text => text.starts_with("Too brief"))
}

// Three cars that cruise at 0.0004 g, 0.0008 g and 0.04 g.
const three_cars = `
  "wheel": { "name": "main", "rpm": 6, "braking_limit": 1, "arms": [
    { "length_mm": 10, "car": { "name": "Car", "radius_mm": 1 } },
    { "length_mm": 20, "car": { "name": "Car", "radius_mm": 1 } },
    { "length_mm": 1000, "car": { "name": "Car", "radius_mm": 1 } }
  ] }
  `

// The warnings on the picture of the three cars, if their peaks were these, at 1 s, 2 s and 3 s.
fn warnings_for(g: [F64]) -> List<Text> {
  model = sketches.with_program(three_cars)
  peaks = List.filled_by(3, at => Peak { g: g[at], at_ms: 1000 * (at + 1) })
  svg = page.draw(model, clearance.survey(model, 50), peaks, model.seats[2])
  force_warnings(viewer.parse(svg))
}

test "a peak is held against its own seat's drawn force, with 10% to spare" {
  model = sketches.with_program(three_cars)
  g = forces.peaks(model, 2).map(peak => peak.g)
  expect warnings_for([g[0], 1.09 * g[1], 1.09 * g[2]]) == []
  expect warnings_for([g[0], 1.11 * g[1], 1.09 * g[2]]) is [only]
    and only.ends_with("Car 2 at 2 s.")
}

test "of missed peaks that print alike, the first seat's is given" {
  expect warnings_for([2.0, 2.9996, 3.0004]) == ["Too brief to draw: 3.000 g on Car 2 at 2 s."]
  expect warnings_for([2.0, 2.9996, 3.0006]) == ["Too brief to draw: 3.001 g on Car 3 at 3 s."]
}

test "a faint peak that was only rounded up gets no warning" {
  model = sketches.with_program("\"scale\": 0.00{each(1..10)}, {three_cars}")
  svg = page.draw(model, clearance.survey(model, 50), forces.peaks(model, 50), model.seats[0])
  expect not svg.contains("Too brief")
}
