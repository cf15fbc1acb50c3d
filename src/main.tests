// These tests run the real main on a simulated machine.
import server/scenarios { CommandResult, read_file, run_command, write_file }

const cottages: Str = embed "../examples/cottages.json"
const cottages_report: Str = embed "../examples/cottages.txt"
const crowded: Str = embed "../examples/crowded.json"
const crowded_700ms_report: Str = embed "../examples/crowded-700ms.txt"
const fenced: Str = embed "../examples/fenced.json"
const fenced_report: Str = embed "../examples/fenced.txt"

// Rose passes half a millimeter from Post, at 314 mm/s.
const graze = `
  { "name": "Graze", "clearance_mm": 0, "program": { "start_s": 1, "cruise_s": 2, "stop_s": 1 },
    "wheel": { "name": "base", "rpm": 0, "braking_limit": 100, "arms": [
      { "length_mm": 0, "wheel": { "name": "spinner", "rpm": 30, "braking_limit": 60,
        "arms": [{ "length_mm": 100, "car": { "name": "Rose", "radius_mm": 10 } }] } },
      { "length_mm": 120.5, "car": { "name": "Post", "radius_mm": 10 } }
    ] } }
  `

fn with_tool(scene: fn()) {
  scenarios.run(
    main,
    autostart: false,
    files: [("ride.json", cottages), ("crowded.json", crowded), ("empty.json", "\{}")],
    scene,
  )
}

test "the example's report" with scenarios {
  with_tool(() => {
    expect run_command("ride.json") == CommandResult { stdout: cottages_report }
  })
}

test "a clash names both cars, and exits with 1" with scenarios {
  with_tool(() => {
    result = run_command("crowded.json")
    expect result.exit_code == 1
    expect result.stdout.contains("Clearance: 1 clash and 3 near misses, with 10 mm wanted.")
    expect result.stdout.contains("CLASH: Hut 1.3 and Mill 2.2 overlap by 1.388 mm at 10.05 s")
    expect result.stdout.contains("near miss: Hut 1.1 and Mill 2.1 are 1.176 mm apart at 5.726 s")
  })
}

test "samples that are too far apart to rule out a clash get a warning" with scenarios {
  with_tool(() => {
    result = run_command("crowded.json --sample-ms 3000")
    expect result.exit_code == 4
      and result.stdout.contains("WARNING: that's enough to hide a clash")
  })
}

test "a clash that falls between samples doesn't pass as clear" with scenarios {
  with_tool(() => {
    expect run_command("crowded.json --sample-ms 700 -o ride.svg")
      == CommandResult { exit_code: 4, stdout: crowded_700ms_report }
    expect read_file("ride.svg") is some(svg)
      and svg.contains("Sampled every 700 ms. A gap may be up to 122.662 mm less in between.")
      and svg.contains("enough to hide a clash")
  })
}

test "a clash that's found exits with 1, even with the warning" with scenarios {
  with_tool(() => {
    result = run_command("crowded.json --sample-ms 50")
    expect result.exit_code == 1 and result.stdout.ends_with("""
      Clearance: 1 clash and 3 near misses, with 10 mm wanted.
        CLASH: Hut 1.3 and Mill 2.2 overlap by 1.388 mm at 10.05 s
        near miss: Hut 1.1 and Mill 2.1 are 1.207 mm apart at 5.75 s
        near miss: Hut 1.2 and Mill 2.2 are 4.323 mm apart at 20.8 s
        near miss: Hut 1.3 and Manor 3.1.1 are 9.877 mm apart at 8.95 s
        Sampled every 50 ms. A gap may be up to 8.762 mm less in between.
        WARNING: that's enough to hide a clash.

      """)
  })
}

test "a narrow gap is clear only once the samples are close enough" with scenarios {
  with_tool(() => {
    write_file("graze.json", graze)
    (coarse, fine) = (run_command("graze.json"), run_command("graze.json --sample-ms 1"))
    expect coarse.exit_code == 4 and coarse.stdout.ends_with("""
        closest: Rose 1.1 and Post 2 are 0.5 mm apart at 1.5 s
        Sampled every 2 ms. A gap may be up to 0.629 mm less in between.
        WARNING: that's enough to hide a clash.

      """)
    expect fine.exit_code == 0 and fine.stdout.ends_with("""
        closest: Rose 1.1 and Post 2 are 0.5 mm apart at 1.5 s
        Sampled every 1 ms. A gap may be up to 0.315 mm less in between.

      """)
  })
}

type Step = Int where 1 <= it <= 3000
type Hundredths = Int where -300 <= it <= 300

// Rose's path passes `gap` from Post. Post's arm is turned, so that the two are closest at any
// time.
test "exit code 0 means that no cars touch, even between samples" (
  gap: Hundredths,
  degrees: u8,
  step_ms: Step,
) with scenarios {
  with_tool(() => {
    moved = graze.replace("120.5", (120.0 + F64(gap) / 100.0).to_fixed(2))
    write_file("graze.json", moved.replace(`"rpm": 30`, "\"angle_deg\": {degrees}, \"rpm\": 30"))
    result = run_command("graze.json --sample-ms {step_ms}")
    expect result.exit_code != 0 or gap > 0

    (clashes, warns) = (result.stdout.contains("CLASH"), result.stdout.contains("WARNING"))
    expect result.exit_code == if clashes { 1 } else if warns { 4 } else { 0 }
  })
}

test "exit codes 2 and 3 come before the warning's" with scenarios {
  with_tool(() => {
    expect run_command("crowded.json --sample-ms 700 --seat Rose").exit_code == 2
    expect run_command("crowded.json --sample-ms 700 -o nowhere/ride.svg").exit_code == 3
  })
}

test "the picture is saved, and the report is still printed" with scenarios {
  with_tool(() => {
    expect run_command("ride.json -o ride.svg") == CommandResult { stdout: cottages_report }
    expect read_file("ride.svg") is some(svg)
      and svg.starts_with("<svg ")
      and svg.count("#roof") == 12
  })
}

test "the rider's seat is chosen by name" with scenarios {
  with_tool(() => {
    expect run_command("crowded.json -o ride.svg --seat 'Hut 1.2 seat 2'").exit_code == 1
    expect read_file("ride.svg") is some(svg) and svg.contains("view from Hut 1.2 seat 2<")
  })
}

test "the arrows' scale doesn't depend on how often clearances are sampled" with scenarios {
  with_tool(() => {
    expect run_command("crowded.json -o ride.svg --sample-ms 9223372036854775807").exit_code == 4
    expect read_file("ride.svg") is some(svg) and svg.contains(">0.223 g<")
  })
}

test "a picture that can't be saved exits with 3" with scenarios {
  with_tool(() => {
    expect run_command("ride.json -o nowhere/ride.svg").exit_code == 3
  })
}

test "a clash is reported even if the picture can't be saved" with scenarios {
  with_tool(() => {
    result = run_command("crowded.json -o {each("nowhere/ride.svg", "ride.json/ride.svg")}")
    expect result.exit_code == 3 and result.stderr.contains("ride.svg")
    expect result.stdout.contains("CLASH: Hut 1.3 and Mill 2.2 ")
  })
}

fn expect_report(source: Str, exit_code: u8, report: Str, options: Str = "") {
  with_tool(() => {
    write_file("case.json", source)
    expect run_command("case.json {options}") == CommandResult { exit_code, stdout: report }
  })
}

test "a post that a car could touch between samples gets the warning" with scenarios {
  source = `
    { "name": "Graze", "clearance_mm": 0, "program": { "start_s": 1, "cruise_s": 2, "stop_s": 1 },
      "posts": [{ "name": "lamp", "x_mm": -120.5, "y_mm": 0, "radius_mm": 10 }],
      "wheel": { "name": "spinner", "rpm": 30, "braking_limit": 60,
        "arms": [{ "length_mm": 100, "car": { "name": "Rose", "radius_mm": 10 } }] } }
    `
  expect_report(source, 4, """
    Graze: 1 car, 1 seat

    Cruise: the pattern repeats every 2 s.
      spinner: 30 rpm, 1 turn in that time

    Slowdown: from 3 s to 4.875 s, which is 0.875 s longer than asked.
      spinner: brakes for the last 0.750 s at up to 60.000 rpm/s (limit 60), and lands after 2 turns

    Strongest sideways forces, on the model:
      Rose 1: 0.101 g at 1 s (top speed on the model 314 mm/s)

    Clearance: 0 clashes and 0 near misses, with 0 mm wanted.
      closest: Rose 1 and lamp are 0.5 mm apart at 1.5 s
      Sampled every 2 ms. A gap may be up to 0.629 mm less in between.
      WARNING: that's enough to hide a clash.

    """)
}

test "the example with every kind of part" with scenarios {
  expect_report(fenced, 0, fenced_report)
}

const jolt = `
  { "name": "Jolt", "scale": 24, "program": { "start_s": 4.01, "cruise_s": 10, "stop_s": 1 },
    "wheel": { "name": "w", "rpm": 4, "braking_limit": 1000, "repeat": 2,
      "arms": [{ "length_mm": 100, "car": { "name": "Hut", "radius_mm": 30 } }] } }
  `

test "the picture warns of a stop that's too brief to draw" with scenarios {
  report = """
    Jolt: 2 cars, 2 seats

    Cruise: the pattern repeats every 15 s.
      w: 4 rpm, 1 turn in that time

    Slowdown: from 14.01 s to 17.008 s, which is 1.998 s longer than asked.
      w: brakes for the last 0.0060 s at up to 1000.000 rpm/s (limit 1000), and lands after 1 turn

    Strongest sideways forces, at 24 times the model's size:
      Hut 1: 25.628 g at 17.005 s (top speed on the model 42 mm/s)
      Hut 2: 25.628 g at 17.005 s (top speed on the model 42 mm/s)

    Clearance: 0 clashes and 0 near misses, with 5 mm wanted.
      closest: Hut 1 and Hut 2 are 140 mm apart at 0 s
      Sampled every 2 ms. A gap may be up to 0.084 mm less in between.

    """
  with_tool(() => {
    write_file("jolt.json", jolt)
    expect run_command("jolt.json -o ride.svg") == CommandResult { stdout: report }
    expect read_file("ride.svg") is some(svg)
      and svg.contains(">Too brief to draw: 25.628 g on Hut 1 at 17.005 s.<")
  })
}

test "the same ride has no warning if it stops gently" with scenarios {
  with_tool(() => {
    write_file("gentle.json", jolt.replace(`"stop_s": 1`, `"stop_s": 5`))
    expect run_command("gentle.json -o ride.svg").exit_code == 0
    expect read_file("ride.svg") is some(svg) and not svg.contains("Too brief")
  })
}

test "a near miss that could hide between samples gets a warning" with scenarios {
  source = `
    { "name": "Pole", "clearance_mm": 40, "program": { "start_s": 4, "cruise_s": 10, "stop_s": 5 },
      "posts": [{ "name": "pole", "x_mm": 27, "y_mm": 248, "radius_mm": 5 }],
      "wheel": { "name": "w", "rpm": 30, "braking_limit": 20,
        "arms": [{ "length_mm": 200, "car": { "name": "Hut", "radius_mm": 5 } }] } }
    `
  report = """
    Pole: 1 car, 1 seat

    Cruise: the pattern repeats every 2 s.
      w: 30 rpm, 1 turn in that time

    Slowdown: from 14 s to 19.125 s, which is 0.125 s longer than asked.
      w: brakes for the last 2.250 s at up to 20.000 rpm/s (limit 20), and lands after 8 turns

    Strongest sideways forces, on the model:
      Hut 1: 0.201 g at 4 s (top speed on the model 628 mm/s)

    Clearance: 0 clashes and 0 near misses, with 40 mm wanted.
      closest: Hut 1 and pole are 40.093 mm apart at 2.15 s
      Sampled every 50 ms. A gap may be up to 31.416 mm less in between.
      WARNING: that's enough to hide a near miss.

    """
  expect_report(source, 0, report, options: "--sample-ms 50 {each("", "--top 1")}")
}

test "that warning goes by the figure that's printed, to the micrometer" with scenarios {
  (wanted, warning) =
    each(("139.371", ""), ("139.372", "  WARNING: that's enough to hide a near miss.\n"))

  source = `
    { "name": "Edge", "clearance_mm": WANTED,
      "program": { "start_s": 1, "cruise_s": 2, "stop_s": 1 },
      "wheel": { "name": "w", "rpm": 30, "braking_limit": 60, "repeat": 2,
        "arms": [{ "length_mm": 100, "car": { "name": "Hut", "radius_mm": 30 } }] } }
    `
  expect_report(source.replace("WANTED", wanted), 0, """
    Edge: 2 cars, 2 seats

    Cruise: the pattern repeats every 2 s.
      w: 30 rpm, 1 turn in that time

    Slowdown: from 3 s to 4.875 s, which is 0.875 s longer than asked.
      w: brakes for the last 0.750 s at up to 60.000 rpm/s (limit 60), and lands after 2 turns

    Strongest sideways forces, on the model:
      Hut 1: 0.101 g at 1 s (top speed on the model 314 mm/s)
      Hut 2: 0.101 g at 1 s (top speed on the model 314 mm/s)

    Clearance: 0 clashes and 0 near misses, with {wanted} mm wanted.
      closest: Hut 1 and Hut 2 are 140 mm apart at 0 s
      Sampled every 2 ms. A gap may be up to 0.629 mm less in between.
    {warning}
    """)
}
