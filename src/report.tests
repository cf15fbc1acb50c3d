import ./sketches { flyby, ring }

fn report_on(ride: Ride, step_ms: Int = 100, top: Top? = none) -> Text {
  text(ride, clearance.survey(ride, step_ms), forces.peaks(ride, step_ms), top)
}

table Crowding | radius: Str | label: Str  | gap: Str              | counts: Str {
  overlapping  | "26"        | "CLASH"     | "overlap by 0.236 mm" | "12 clashes and 0 near misses"
  touching     | "25.882"    | "CLASH"     | "touch"               | "12 clashes and 0 near misses"
  close        | "25"        | "near miss" | "are 1.764 mm apart"  | "0 clashes and 12 near misses"
}

test "every pair that's too close gets one line, however many there are" {
  case = each(Crowding.all)
  report = report_on(ring(case.radius))
  expect report.contains("\nClearance: {case.counts}, with 5 mm wanted.\n")
  expect report.count(": Car ") == 12
  for (first, second) in List.filled_by(11, car => (car + 1, car + 2)) + [(1, 12)] {
    expect report.contains("\n  {case.label}: Car {first} and Car {second} {case.gap} at 0 s\n")
  }
}

test "a ride with one car that stands still" {
  wheel = `
    "wheel": { "name": "main", "rpm": 0, "braking_limit": 1,
      "arms": [{ "length_mm": 10, "car": { "name": "Car", "radius_mm": 1 } }] }
    `
  expect report_on(sketches.with_program(wheel), top: each(none, 1)) == """
    test: 1 car, 1 seat

    Cruise: no wheel turns.

    Slowdown: from 12 s to 14 s.
      main: stands still

    Strongest sideways forces, on the model:
      Car 1: 0.000 g at 0 s (top speed on the model 0 mm/s)

    Clearance: there's only one car.

    """
}

test "a pair that meets several times is reported once, with no warning" {
  report = report_on(flyby("33"), 2)
  expect report.contains(
    "\n  CLASH: Lodge 1 and Moon 2.1 overlap by 3 mm at 3 s (too close 3 times)\n"
  )
  expect report.count("CLASH") == 1 and not report.contains("WARNING")
}

test "a clash that's found doesn't silence the warning about one that's missed" {
  twins = `
    , { "length_mm": 900, "wheel": { "name": "pair", "rpm": 0, "braking_limit": 1, "repeat": 2,
      "arms": [{ "length_mm": 1, "car": { "name": "Twin", "radius_mm": 5 } }] } }
    `
  ride = flyby("33", twins)
  expect report_on(ride, 2).contains("CLASH: Lodge 1 and Moon 2.1 ")

  sparse = report_on(ride, 2000)
  expect sparse.contains("CLASH: Twin 3.1 and Twin 3.2 ") and not sparse.contains("CLASH: Lodge")
  expect sparse.contains("WARNING: that's enough to hide a clash.")
}

test "each seat's line has its own peak, when cars have several seats" {
  ride = sketches.crowded()
  report = report_on(ride)
  for index, peak in forces.peaks(ride, 100) {
    force = "{peak.g.to_fixed(3)} g at {F64(peak.at_ms) / 1000.0} s"
    speed = "top speed on the model {peak.top_speed.round()} mm/s"
    expect report.contains("\n  {ride.seats[index].name}: {force} ({speed})\n")
  }
}

test "at any scale, each seat's force is printed to 5%" {
  ride = sketches.crowded_at_scale(each(0..30))
  peaks = forces.peaks(ride, 100)
  for index, line in forces_section(ride, peaks).lines()[1..] {
    expect line.cut(':').1?.words().first()?.to_float() is some(g)
      and g.is_near(peaks[index].g, 0.05 * peaks[index].g)
  }
}

test "there's only one car, if its column is on its own axle" {
  wheel = `
    "wheel": { "name": "main", "rpm": 5, "braking_limit": 9, "column_radius_mm": 20,
      "arms": [{ "length_mm": LENGTH, "car": { "name": "Car", "radius_mm": 1 } }] }
    `
  (length, line) = each(
    ("0", "Clearance: there's only one car."),
    ("0.001", "CLASH: Car 1 and main column overlap by 20.999 mm at 0 s"),
  )

  expect report_on(sketches.with_program(wheel.replace("LENGTH", length))).contains(line)
}

test "equal gaps go by number, so arm 10 comes after arm 9" {
  fenced = ride.build(Design { ..ring("1").design, fence_radius_mm: 100 })
  expect report_on(fenced).lines().filter(line => line.contains(": arm ")).map(line => copy line)
    == List.filled_by(12, arm => "  CLASH: arm {arm + 1} and fence touch at 0 s")
}

test "a short list still has every clash, and then has no room for near misses" {
  ringed = ride.build(Design { ..ring("26").design, clearance_mm: 50 })
  (top, near_misses, left_out) = each((1, 0, 12), (11, 0, 12), (12, 0, 12), (13, 1, 11))
  report = report_on(ringed, top: top)
  expect report.contains("\nClearance: 12 clashes and 12 near misses, with 50 mm wanted.\n")
  expect report.count("\n  CLASH: ") == 12 and report.count("\n  near miss: ") == near_misses
  expect report.contains("\n  {left_out} more not listed.\n")
}

test "a list that's all clashes isn't shortened" {
  expect report_on(ring("26"), top: 1) == report_on(ring("26"))
}

// A plain model of --top, which works on the lines of the whole report.
fn shortened(report: Str, top: Int) -> Text {
  var kept = "", seen = 0, left_out = 0
  for line in report.lines() {
    is_near_miss = line.starts_with("  near miss: ")
    if is_near_miss or line.starts_with("  CLASH: ") { seen += 1 }
    if line.starts_with("  Sampled every ") and left_out > 0 {
      kept.add("  {left_out.with_commas()} more not listed.\n")
    }

    if is_near_miss and seen > top { left_out += 1 } else { kept.add("{line}\n") }
  }

  kept
}

type SmallTop = Int where 1 <= it <= 30

test "a shortened report is the whole one, less its widest near misses" (
  drawn: sketches.Furnished,
  clearance_mm: u8,
  top: SmallTop,
) {
  wanted = Thousandths.units(1000 * Int(clearance_mm))
  model = ride.build(Design { ..drawn.build().design, clearance_mm: wanted })
  expect report_on(model, top: top) == shortened(report_on(model), top)
}

type Step = Int where 1 <= it <= 200

test "a pair that closer samples find too close is listed, or else there's a warning" (
  drawn: sketches.Furnished,
  step_ms: Step,
) {
  model = drawn.build()
  sparse = clearance.survey(model, step_ms)
  for closer in clearance.survey(model, 7).approaches {
    // Each pair is taken alone, and is made a near miss by the least that it can be.
    approaches =
      sparse.approaches.filter(pair => (pair.first, pair.second) == (closer.first, closer.second))
    alone = Survey { approaches, step_ms, clearance: max(closer.gap + 1, 0) }
    section = clearance_section(model, alone, none)
    expect not section.contains("0 clashes and 0 near misses") or section.contains("WARNING")
    expect section.count("WARNING") <= 1
  }
}
