// These tests run the real main on a simulated machine.
import server/scenarios { CommandResult, read_file, run_command, write_file }

const cottages: Str = embed "../examples/cottages.json"
const cottages_report: Str = embed "../examples/cottages.txt"
const crowded: Str = embed "../examples/crowded.json"
const fenced: Str = embed "../examples/fenced.json"
const fenced_report: Str = embed "../examples/fenced.txt"

fn with_tool(scene: fn()) {
  scenarios.run(
    main,
    autostart: false,
    files: [("ride.json", cottages), ("crowded.json", crowded), ("empty.json", "\{}")],
    scene,
  )
}

test "the example's report" with scenarios {
  with_tool(() => {
    expect run_command("ride.json") == CommandResult { stdout: cottages_report }
  })
}

test "a clash names both cars, and exits with 1" with scenarios {
  with_tool(() => {
    result = run_command("crowded.json")
    expect result.exit_code == 1
    expect result.stdout.contains("Clearance: 1 clash and 3 near misses, with 10 mm wanted.")
    expect result.stdout.contains("CLASH: Hut 1.3 and Mill 2.2 overlap by 1.388 mm at 10.05 s")
    expect result.stdout.contains("near miss: Hut 1.1 and Mill 2.1 are 1.176 mm apart at 5.726 s")
  })
}

test "the picture is saved, and the report is still printed" with scenarios {
  with_tool(() => {
    expect run_command("ride.json -o ride.svg") == CommandResult { stdout: cottages_report }
    expect read_file("ride.svg") is some(svg)
      and svg.starts_with("<svg ")
      and svg.count("#roof") == 12
  })
}

test "the rider's seat is chosen by name" with scenarios {
  with_tool(() => {
    expect run_command("crowded.json -o ride.svg --seat 'Hut 1.2 seat 2'").exit_code == 1
    expect read_file("ride.svg") is some(svg) and svg.contains("view from Hut 1.2 seat 2<")
  })
}

test "the arrows' scale doesn't depend on how often clearances are sampled" with scenarios {
  with_tool(() => {
    expect run_command("crowded.json -o ride.svg --sample-ms 9223372036854775807").exit_code == 4
    expect read_file("ride.svg") is some(svg) and svg.contains(">0.223 g<")
  })
}

test "a picture that can't be saved exits with 3" with scenarios {
  with_tool(() => {
    expect run_command("ride.json -o nowhere/ride.svg").exit_code == 3
  })
}

test "a clash is reported even if the picture can't be saved" with scenarios {
  with_tool(() => {
    result = run_command("crowded.json -o {each("nowhere/ride.svg", "ride.json/ride.svg")}")
    expect result.exit_code == 3 and result.stderr.contains("ride.svg")
    expect result.stdout.contains("CLASH: Hut 1.3 and Mill 2.2 ")
  })
}

fn expect_report(source: Str, exit_code: u8, report: Str, options: Str = "") {
  with_tool(() => {
    write_file("case.json", source)
    expect run_command("case.json {options}") == CommandResult { exit_code, stdout: report }
  })
}

test "the example with every kind of part" with scenarios {
  expect_report(fenced, 0, fenced_report)
}

const jolt = `
  { "name": "Jolt", "scale": 24, "program": { "start_s": 4.01, "cruise_s": 10, "stop_s": 1 },
    "wheel": { "name": "w", "rpm": 4, "braking_limit": 1000, "repeat": 2,
      "arms": [{ "length_mm": 100, "car": { "name": "Hut", "radius_mm": 30 } }] } }
  `

test "the picture warns of a stop that's too brief to draw" with scenarios {
  report = """
    Jolt: 2 cars, 2 seats

    Cruise: the pattern repeats every 15 s.
      w: 4 rpm, 1 turn in that time

    Slowdown: from 14.01 s to 17.008 s, which is 1.998 s longer than asked.
      w: brakes for the last 0.0060 s at up to 1000.000 rpm/s (limit 1000), and lands after 1 turn

    Strongest sideways forces, at 24 times the model's size:
      Hut 1: 25.628 g at 17.005 s (top speed on the model 42 mm/s)
      Hut 2: 25.628 g at 17.005 s (top speed on the model 42 mm/s)

    Clearance: 0 clashes and 0 near misses, with 5 mm wanted.
      closest: Hut 1 and Hut 2 are 140 mm apart at 0 s
      Sampled every 2 ms. A gap may be up to 0.084 mm less in between.

    """
  with_tool(() => {
    write_file("jolt.json", jolt)
    expect run_command("jolt.json -o ride.svg") == CommandResult { stdout: report }
    expect read_file("ride.svg") is some(svg)
      and svg.contains(">Too brief to draw: 25.628 g on Hut 1 at 17.005 s.<")
  })
}

test "the same ride has no warning if it stops gently" with scenarios {
  with_tool(() => {
    write_file("gentle.json", jolt.replace(`"stop_s": 1`, `"stop_s": 5`))
    expect run_command("gentle.json -o ride.svg").exit_code == 0
    expect read_file("ride.svg") is some(svg) and not svg.contains("Too brief")
  })
}
