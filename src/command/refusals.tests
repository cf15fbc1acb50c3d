// Mistakes in the ride file or the options, which exit with 2. names.tests has those about names.
import file_details
import server/scenarios { read_file, run_command, write_file }
import ../examples { cottages }
import ./rides
import ./tool { is_refusal_about, preview, refusal, with_ride }

test "a missing or faulty ride file exits with 2" with scenarios {
  with_ride("\{}", () => {
    expect run_command("x") == refusal(`"x": no such file or folder`)
    expect run_command("ride.json") == refusal(`ride.json: "name": is needed`)
  })
}

test "a misspelled field is refused" with scenarios {
  expect is_refusal_about(preview(rides.lone_hut.replace("wait_s", "wiat_s")), "wiat_s")
}

fn nested(depth: Int) -> Text {
  `{ "name": "Deep", "program": { "start_s": 0.001, "cruise_s": 0, "stop_s": 0.001 },`
    + `"wheel": { "name": "w", "rpm": 0, "braking_limit": 1, "arms": [{ "length_mm": 1,`.repeat(
      depth
    )
    + `"car": { "name": "Hut", "radius_mm": 1 }`
    + "}] }".repeat(depth)
    + "}"
}

test "wheels nest up to 128 deep" with scenarios {
  with_ride(nested(128), () => {
    expect run_command("ride.json").exit_code == 0
    write_file("ride.json", nested(129))
    expect is_refusal_about(run_command("ride.json"), "is nested too deeply")
  })
}

test "a column with no radius is refused" with scenarios {
  thin = cottages.replace(`"rpm": 3.5`, `"column_radius_mm": 0, "rpm": 3.5`)
  expect is_refusal_about(preview(thin), "column_radius_mm")
}

test "a ride that can't land is refused with its reason" with scenarios {
  crawling = cottages.replace(`"rpm": 3.5`, `"rpm": "1/1000000"`)
  expect preview(crawling.replace(`"stop_s": 6`, `"stop_s": 86399`)) == refusal(
    "ride.json: the wheels would need over a day to land: "
      + `change the rpm or braking_limit of "turntable"`
  )
}

test "a seat that the ride doesn't have is refused" with scenarios {
  expect preview(cottages, "--seat Rose")
    == refusal(`no seat is named "Rose" (the first is "Rose 1.1")`)
}

test "a car's name isn't a seat's, if it has several" with scenarios {
  expect preview(rides.benches, "--seat 'Hut 3'")
    == refusal(`no seat is named "Hut 3" (the first is "Hut 1 seat 1")`)
}

test "--top is refused unless it's a whole number, and at least 1" with scenarios {
  top = each("0", "2.5", "-1", "all", "''", "")
  expect is_refusal_about(preview(cottages, "--top {top}"), "--top")
}

test "the picture never replaces the ride file" with scenarios {
  source = each(cottages, rides.lone_hut)
  with_ride(source, () => {
    expect run_command("ride.json -o ./ride.json") == refusal("--out would overwrite the ride file")
    expect read_file("ride.json") == source
  })
}

test "the picture never replaces the ride file through a link" with scenarios {
  with_ride(cottages, () => {
    file_details.make_symlink("ride.json", "link.json")
    expect run_command(each("ride.json -o link.json", "link.json -o ride.json"))
      == refusal("--out would overwrite the ride file")
    expect read_file("ride.json") == cottages
  })
}

test "a run that's refused leaves the last picture alone" with scenarios {
  (source, options, subject) = each(
    ("\{}", "", "name"),
    (cottages, "--seat Rose", "Rose"),
    (cottages, "--sample-ms 0", "--sample-ms"),
  )

  with_ride(source, () => {
    write_file("ride.svg", "the last picture")
    expect is_refusal_about(run_command("ride.json {options} -o ride.svg"), subject)
    expect read_file("ride.svg") == "the last picture"
  })
}
