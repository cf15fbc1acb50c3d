// Mistakes in the ride file or the options, which exit with 2. names.tests has those about names.
import file_details
import server/scenarios { read_file, run_command, write_file }
import ../examples { cottages }
import ./tool { is_refusal_about, preview, refusal, with_ride }

test "a missing or faulty ride file exits with 2" with scenarios {
  with_ride("\{}", () => {
    expect run_command("x") == refusal(`"x": no such file or folder`)
    expect run_command("ride.json") == refusal(`ride.json: "name": is needed`)
  })
}

test "a column with no radius is refused" with scenarios {
  thin = cottages.replace(`"rpm": 3.5`, `"column_radius_mm": 0, "rpm": 3.5`)
  expect is_refusal_about(preview(thin), "column_radius_mm")
}

test "a ride that can't land is refused with its reason" with scenarios {
  crawling = cottages.replace(`"rpm": 3.5`, `"rpm": "1/1000000"`)
  expect preview(crawling.replace(`"stop_s": 6`, `"stop_s": 86399`)) == refusal(
    "ride.json: the wheels would need over a day to land: "
      + `change the rpm or braking_limit of "turntable"`
  )
}

test "a seat that the ride doesn't have is refused" with scenarios {
  expect preview(cottages, "--seat Rose")
    == refusal(`no seat is named "Rose" (the first is "Rose 1.1")`)
}

test "--top is refused unless it's a whole number, and at least 1" with scenarios {
  top = each("0", "2.5", "-1", "all", "''", "")
  expect is_refusal_about(preview(cottages, "--top {top}"), "--top")
}

test "the picture never replaces the ride file" with scenarios {
  with_ride(cottages, () => {
    expect run_command("ride.json -o ./ride.json") == refusal("--out would overwrite the ride file")
    expect read_file("ride.json") == cottages
  })
}

test "the picture never replaces the ride file through a link" with scenarios {
  with_ride(cottages, () => {
    file_details.make_symlink("ride.json", "link.json")
    expect run_command(each("ride.json -o link.json", "link.json -o ride.json"))
      == refusal("--out would overwrite the ride file")
    expect read_file("ride.json") == cottages
  })
}

test "a run that's refused leaves the last picture alone" with scenarios {
  (source, options, subject) = each(
    ("\{}", "", "name"),
    (cottages, "--seat Rose", "Rose"),
    (cottages, "--sample-ms 0", "--sample-ms"),
  )

  with_ride(source, () => {
    write_file("ride.svg", "the last picture")
    expect is_refusal_about(run_command("ride.json {options} -o ride.svg"), subject)
    expect read_file("ride.svg") == "the last picture"
  })
}
