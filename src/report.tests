import ./sketches

fn report_on(ride: Ride, step_ms: Int = 100) -> Text {
  text(ride, clearance.survey(ride, step_ms), forces.peaks(ride, step_ms))
}

// Twelve cars in a ring, whose neighbors' middles are 51.764 mm apart.
fn ring(radius: Str) -> Ride {
  wheel = `
    "wheel": { "name": "main", "rpm": 6, "braking_limit": 9, "repeat": 12,
      "arms": [{ "length_mm": 100, "car": { "name": "Car", "radius_mm": RADIUS } }] }
    `
  sketches.with_program(wheel.replace("RADIUS", radius))
}

table Crowding | radius: Str | label: Str  | gap: Str              | counts: Str {
  overlapping  | "26"        | "CLASH"     | "overlap by 0.236 mm" | "12 clashes and 0 near misses"
  touching     | "25.882"    | "CLASH"     | "touch"               | "12 clashes and 0 near misses"
  close        | "25"        | "near miss" | "are 1.764 mm apart"  | "0 clashes and 12 near misses"
}

test "every pair that's too close gets one line, however many there are" {
  case = each(Crowding.all)
  report = report_on(ring(case.radius))
  expect report.contains("\nClearance: {case.counts}, with 5 mm wanted.\n")
  expect report.count(": Car ") == 12
  for (first, second) in List.filled_by(11, car => (car + 1, car + 2)) + [(1, 12)] {
    expect report.contains("\n  {case.label}: Car {first} and Car {second} {case.gap} at 0 s\n")
  }
}

test "a ride with one car that stands still" {
  wheel = `
    "wheel": { "name": "main", "rpm": 0, "braking_limit": 1,
      "arms": [{ "length_mm": 10, "car": { "name": "Car", "radius_mm": 1 } }] }
    `
  expect report_on(sketches.with_program(wheel)) == """
    test: 1 car, 1 seat

    Cruise: no wheel turns.

    Slowdown: from 12 s to 14 s.
      main: stands still

    Strongest sideways forces, on the model:
      Car 1: 0.000 g at 0 s (top speed on the model 0 mm/s)

    Clearance: there's only one car.

    """
}
