// The warnings that a clash or a near miss could hide between samples, and exit code 4.
import server/scenarios { CommandResult, read_file, run_command }
import ../examples { crowded, crowded_700ms_report }
import ./openings
import ./tool { expect_report, preview, with_ride }

test "samples that are too far apart to rule out a clash get a warning" with scenarios {
  result = preview(crowded, "--sample-ms 3000")
  expect result.exit_code == 4 and result.stdout.contains("WARNING: that's enough to hide a clash")
}

test "a clash that falls between samples doesn't pass as clear" with scenarios {
  with_ride(crowded, () => {
    expect run_command("ride.json --sample-ms 700 -o ride.svg")
      == CommandResult { exit_code: 4, stdout: crowded_700ms_report }
    expect read_file("ride.svg") is some(svg)
      and svg.contains("Sampled every 700 ms. A gap may be up to 122.662 mm less in between.")
      and svg.contains("enough to hide a clash")
  })
}

test "a clash that's found exits with 1, even with the warning" with scenarios {
  result = preview(crowded, "--sample-ms 50")
  expect result.exit_code == 1 and result.stdout.ends_with("""
    Clearance: 1 clash and 3 near misses, with 10 mm wanted.
      CLASH: Hut 1.3 and Mill 2.2 overlap by 1.388 mm at 10.05 s
      near miss: Hut 1.1 and Mill 2.1 are 1.207 mm apart at 5.75 s
      near miss: Hut 1.2 and Mill 2.2 are 4.323 mm apart at 20.8 s
      near miss: Hut 1.3 and Manor 3.1.1 are 9.877 mm apart at 8.95 s
      Sampled every 50 ms. A gap may be up to 8.762 mm less in between.
      WARNING: that's enough to hide a clash.

    """)
}

test "exit codes 2 and 3 come before the warning's" with scenarios {
  (options, exit_code) = each(("--seat Rose", 2), ("-o nowhere/ride.svg", 3))
  expect preview(crowded, "--sample-ms 700 {options}").exit_code == exit_code
}

// Rose passes half a millimeter from Lodge, at 314 mm/s.
const graze = `
  { "name": "Graze", "clearance_mm": 0, "program": { "start_s": 1, "cruise_s": 2, "stop_s": 1 },
    "wheel": { "name": "base", "rpm": 0, "braking_limit": 100, "arms": [
      { "length_mm": 0, "wheel": { "name": "spinner", "rpm": 30, "braking_limit": 60,
        "arms": [{ "length_mm": 100, "car": { "name": "Rose", "radius_mm": 10 } }] } },
      { "length_mm": 120.5, "car": { "name": "Lodge", "radius_mm": 10 } }
    ] } }
  `

test "a narrow gap is clear only once the samples are close enough" with scenarios {
  with_ride(graze, () => {
    (coarse, fine) = (run_command("ride.json"), run_command("ride.json --sample-ms 1"))
    expect coarse.exit_code == 4 and coarse.stdout.ends_with("""
        closest: Rose 1.1 and Lodge 2 are 0.5 mm apart at 1.5 s
        Sampled every 2 ms. A gap may be up to 0.629 mm less in between.
        WARNING: that's enough to hide a clash.

      """)
    expect fine.exit_code == 0 and fine.stdout.ends_with("""
        closest: Rose 1.1 and Lodge 2 are 0.5 mm apart at 1.5 s
        Sampled every 1 ms. A gap may be up to 0.315 mm less in between.

      """)
  })
}

test "the report's figure is rounded up, so a gap that's equal to it can be safe" with scenarios {
  (arm_mm, gap_mm, exit_code) = each(("120.628", "0.628", 4), ("120.629", "0.629", 0))
  result = preview(graze.replace("120.5", arm_mm))
  expect result.stdout.contains("are {gap_mm} mm apart") and result.stdout.contains("0.629 mm less")
  expect result.exit_code == exit_code
}

type Step = Int where 1 <= it <= 3000
type Hundredths = Int where -300 <= it <= 300

// Rose's path passes `gap` from Lodge. The spinner is turned, so that they can be closest at any
// time.
test "exit code 0 means that no cars touch, even between samples" (
  gap: Hundredths,
  degrees: u8,
  step_ms: Step,
) with scenarios {
  moved = graze.replace("120.5", (120.0 + F64(gap) / 100.0).to_fixed(2))
  turned = moved.replace(`"rpm": 30`, "\"angle_deg\": {degrees}, \"rpm\": 30")
  result = preview(turned, "--sample-ms {step_ms}")
  expect result.exit_code != 0 or gap > 0

  (clashes, warns) = (result.stdout.contains("CLASH"), result.stdout.contains("WARNING"))
  expect result.exit_code == if clashes { 1 } else if warns { 4 } else { 0 }
}

test "a post that a car could touch between samples gets the warning" with scenarios {
  source = `
    { "name": "Spinner", "clearance_mm": 0,
      "program": { "start_s": 1, "cruise_s": 2, "stop_s": 1 },
      "posts": [{ "name": "lamp", "x_mm": -120.5, "y_mm": 0, "radius_mm": 10 }],
      "wheel": { "name": "spinner", "rpm": 30, "braking_limit": 60,
        "arms": [{ "length_mm": 100, "car": { "name": "Rose", "radius_mm": 10 } }] } }
    `
  expect_report(source, "", 4, openings.spinner, """
    Clearance: 0 clashes and 0 near misses, with 0 mm wanted.
      closest: Rose 1 and lamp are 0.5 mm apart at 1.5 s
      Sampled every 2 ms. A gap may be up to 0.629 mm less in between.
      WARNING: that's enough to hide a clash.
    """)
}

test "a near miss that could hide between samples gets a warning" with scenarios {
  source = `
    { "name": "Pole", "clearance_mm": 40, "program": { "start_s": 4, "cruise_s": 10, "stop_s": 5 },
      "posts": [{ "name": "pole", "x_mm": 27, "y_mm": 248, "radius_mm": 5 }],
      "wheel": { "name": "w", "rpm": 30, "braking_limit": 20,
        "arms": [{ "length_mm": 200, "car": { "name": "Hut", "radius_mm": 5 } }] } }
    `
  expect_report(source, "--sample-ms 50 {each("", "--top 1")}", 0, openings.pole, """
    Clearance: 0 clashes and 0 near misses, with 40 mm wanted.
      closest: Hut 1 and pole are 40.093 mm apart at 2.15 s
      Sampled every 50 ms. A gap may be up to 31.416 mm less in between.
      WARNING: that's enough to hide a near miss.
    """)
}

test "that warning goes by the figure that's printed, to the micrometer" with scenarios {
  (wanted, warning) =
    each(("139.371", ""), ("139.372", "\n  WARNING: that's enough to hide a near miss."))

  source = `
    { "name": "Edge", "clearance_mm": WANTED,
      "program": { "start_s": 1, "cruise_s": 2, "stop_s": 1 },
      "wheel": { "name": "w", "rpm": 30, "braking_limit": 60, "repeat": 2,
        "arms": [{ "length_mm": 100, "car": { "name": "Hut", "radius_mm": 30 } }] } }
    `
  expect_report(source.replace("WANTED", wanted), "", 0, openings.edge, """
    Clearance: 0 clashes and 0 near misses, with {wanted} mm wanted.
      closest: Hut 1 and Hut 2 are 140 mm apart at 0 s
      Sampled every 2 ms. A gap may be up to 0.629 mm less in between.{warning}
    """)
}
