// Saving the picture. The tests in src/picture/ look at what's in it.
import server/scenarios { CommandResult, read_file, run_command }
import ../examples { cottages, cottages_report, crowded }
import ./openings
import ./rides
import ./tool { preview, printed, with_ride }

test "the picture is saved, and the report is still printed" with scenarios {
  with_ride(cottages, () => {
    expect run_command("ride.json -o ride.svg") == CommandResult { stdout: cottages_report }
    expect read_file("ride.svg") is some(svg)
      and svg.starts_with("<svg ")
      and svg.count("#roof") == 12
  })
}

test "a picture that can't be saved exits with 3" with scenarios {
  expect preview(cottages, "-o nowhere/ride.svg").exit_code == 3
}

test "a clash is reported even if the picture can't be saved" with scenarios {
  result = preview(crowded, "-o {each("nowhere/ride.svg", "ride.json/ride.svg")}")
  expect result.exit_code == 3 and result.stderr.contains("ride.svg")
  expect result.stdout.contains("CLASH: Hut 1.3 and Mill 2.2 ")
}

test "the report is whole even if the picture can't be saved" with scenarios {
  result = preview(rides.tight_ring, "-o nowhere/ride.svg")
  expect result.stderr.contains("ride.svg")
  expect CommandResult { ..result, stderr: "" } == printed(3, openings.tight_ring, """
    Clearance: 4 clashes and 2 near misses, with 60 mm wanted.
      CLASH: Hut 1 and Hut 2 overlap by 2.579 mm at 0 s
      CLASH: Hut 2 and Hut 3 overlap by 2.579 mm at 0 s
      CLASH: Hut 1 and Hut 4 overlap by 2.579 mm at 0 s
      CLASH: Hut 3 and Hut 4 overlap by 2.579 mm at 0 s
      near miss: Hut 1 and Hut 3 are 56 mm apart at 0 s
      near miss: Hut 2 and Hut 4 are 56 mm apart at 0 s
      Sampled every 2 ms. A gap may be up to 0.084 mm less in between.
    """)
}

test "the rider's seat is chosen by name" with scenarios {
  with_ride(crowded, () => {
    expect run_command("ride.json -o ride.svg --seat 'Hut 1.2 seat 2'").exit_code == 1
    expect read_file("ride.svg") is some(svg) and svg.contains("view from Hut 1.2 seat 2<")
  })
}

test "--out saves the picture too, which is headed with the rider's seat" with scenarios {
  with_ride(rides.benches, () => {
    result = run_command("ride.json --seat 'Hut 3 seat 2' --out ride.svg")
    expect result == printed(0, openings.benches, """
      Clearance: 0 clashes and 0 near misses, with 5 mm wanted.
        closest: Hut 1 and Hut 2 are 109.706 mm apart at 0 s
        Sampled every 2 ms. A gap may be up to 0.151 mm less in between.
      """)
    expect read_file("ride.svg") is some(svg)
      and svg.contains(">Rider&#39;s view from Hut 3 seat 2<")
  })
}

test "the arrows' scale doesn't depend on how often clearances are sampled" with scenarios {
  with_ride(crowded, () => {
    expect run_command("ride.json -o ride.svg --sample-ms 9223372036854775807").exit_code == 4
    expect read_file("ride.svg") is some(svg) and svg.contains(">0.223 g<")
  })
}

const jolt = `
  { "name": "Jolt", "scale": 24, "program": { "start_s": 4.01, "cruise_s": 10, "stop_s": 1 },
    "wheel": { "name": "w", "rpm": 4, "braking_limit": 1000, "repeat": 2,
      "arms": [{ "length_mm": 100, "car": { "name": "Hut", "radius_mm": 30 } }] } }
  `

test "the picture warns of a stop that's too brief to draw" with scenarios {
  with_ride(jolt, () => {
    expect run_command("ride.json -o ride.svg") == printed(0, openings.jolt, """
      Clearance: 0 clashes and 0 near misses, with 5 mm wanted.
        closest: Hut 1 and Hut 2 are 140 mm apart at 0 s
        Sampled every 2 ms. A gap may be up to 0.084 mm less in between.
      """)
    expect read_file("ride.svg") is some(svg)
      and svg.contains(">Too brief to draw: 25.628 g on Hut 1 at 17.005 s.<")
  })
}

test "the same ride has no warning if it stops gently" with scenarios {
  with_ride(jolt.replace(`"stop_s": 1`, `"stop_s": 5`), () => {
    expect run_command("ride.json -o ride.svg").exit_code == 0
    expect read_file("ride.svg") is some(svg) and not svg.contains("Too brief")
  })
}
