// How --top shortens the report.
import server/scenarios { read_file, run_command }
import ../examples { crowded }
import ./openings
import ./rides
import ./tool { expect_report, with_ride }

test "--top lists the tightest findings, and equal gaps keep their order" with scenarios {
  source = `
    { "name": "Eight Huts", "clearance_mm": 40,
      "program": { "start_s": 4, "cruise_s": 10, "stop_s": 5 },
      "wheel": { "name": "turntable", "rpm": 4, "braking_limit": 1,
        "repeat": 4, "loading_positions": 4, "arms": [{ "length_mm": 110, "wheel": {
          "name": "spinner", "rpm": -12, "braking_limit": 3, "repeat": 2,
          "arms": [{ "length_mm": 50, "car": { "name": "Hut", "radius_mm": 25 } }] } }] } }
    `
  expect_report(source, "--top 3", 0, openings.eight_huts, """
    Clearance: 0 clashes and 16 near misses, with 40 mm wanted.
      near miss: Hut 1.1 and Hut 2.1 are 34.853 mm apart at 4.498 s (too close 3 times)
      near miss: Hut 1.2 and Hut 2.1 are 34.853 mm apart at 3.222 s (too close 3 times)
      near miss: Hut 1.1 and Hut 2.2 are 34.853 mm apart at 5.748 s (too close 3 times)
      13 more not listed.
      Sampled every 2 ms. A gap may be up to 0.260 mm less in between.
    """)
}

const three_posts = `
  { "name": "Posts", "clearance_mm": 20,
    "program": { "start_s": 4, "cruise_s": 10, "stop_s": 5 },
    "posts": [
      { "name": "lamp", "x_mm": 0, "y_mm": 137, "radius_mm": 5 },
      { "name": "pole", "x_mm": -133, "y_mm": 0, "radius_mm": 5 },
      { "name": "booth", "x_mm": 0, "y_mm": -141, "radius_mm": 5 }
    ],
    "wheel": { "name": "turntable", "rpm": 4, "braking_limit": 1,
      "arms": [{ "length_mm": 100, "car": { "name": "Rose", "radius_mm": 20 } }] } }
  `

test "--top counts one finding that's left out" with scenarios {
  expect_report(three_posts, "--top 2", 0, openings.posts, """
    Clearance: 0 clashes and 3 near misses, with 20 mm wanted.
      near miss: Rose 1 and pole are 8 mm apart at 9.498 s
      near miss: Rose 1 and lamp are 12 mm apart at 5.748 s
      1 more not listed.
      Sampled every 2 ms. A gap may be up to 0.084 mm less in between.
    """)
}

test "a --top that leaves nothing out changes nothing, however large it is" with scenarios {
  options = each("", "--top 3", "--top 9223372036854775807", "--top 99999999999999999999")
  expect_report(three_posts, options, 0, openings.posts, """
    Clearance: 0 clashes and 3 near misses, with 20 mm wanted.
      near miss: Rose 1 and pole are 8 mm apart at 9.498 s
      near miss: Rose 1 and lamp are 12 mm apart at 5.748 s
      near miss: Rose 1 and booth are 16 mm apart at 13.246 s
      Sampled every 2 ms. A gap may be up to 0.084 mm less in between.
    """)
}

test "a clash counts as one of --top's findings" with scenarios {
  sign = `{ "name": "sign", "x_mm": 122, "y_mm": 0, "radius_mm": 5 }`
  source = three_posts.replace("],", ", {sign}],")
  expect_report(source, "--top 2", 1, openings.posts, """
    Clearance: 1 clash and 4 near misses, with 20 mm wanted.
      CLASH: Rose 1 and sign overlap by 3 mm at 0 s (too close 2 times)
      near miss: Rose 1 and pole are 8 mm apart at 9.498 s
      3 more not listed.
      Sampled every 2 ms. A gap may be up to 0.084 mm less in between.
    """)
}

test "--top never leaves out a clash" with scenarios {
  expect_report(rides.tight_ring, "--top 2", 1, openings.tight_ring, """
    Clearance: 4 clashes and 2 near misses, with 60 mm wanted.
      CLASH: Hut 1 and Hut 2 overlap by 2.579 mm at 0 s
      CLASH: Hut 2 and Hut 3 overlap by 2.579 mm at 0 s
      CLASH: Hut 1 and Hut 4 overlap by 2.579 mm at 0 s
      CLASH: Hut 3 and Hut 4 overlap by 2.579 mm at 0 s
      2 more not listed.
      Sampled every 2 ms. A gap may be up to 0.084 mm less in between.
    """)
}

test "the warning still ends a shortened report, which exits with 4" with scenarios {
  // The longer step finds the peak force at another time.
  opening = openings.posts.replace("3.836 s", "3.735 s")
  expect_report(three_posts, "--sample-ms 250 --top 1", 4, opening, """
    Clearance: 0 clashes and 3 near misses, with 20 mm wanted.
      near miss: Rose 1 and pole are 8 mm apart at 9.5 s
      2 more not listed.
      Sampled every 250 ms. A gap may be up to 10.472 mm less in between.
      WARNING: that's enough to hide a clash.
    """)
}

test "with --top, a ride with no findings still shows its closest pair" with scenarios {
  source = three_posts.replace(`"clearance_mm": 20`, `"clearance_mm": 5`)
  expect_report(source, "--top 10", 0, openings.posts, """
    Clearance: 0 clashes and 0 near misses, with 5 mm wanted.
      closest: Rose 1 and pole are 8 mm apart at 9.498 s
      Sampled every 2 ms. A gap may be up to 0.084 mm less in between.
    """)
}

test "--top doesn't change the picture" with scenarios {
  with_ride(crowded, () => {
    expect run_command("ride.json -o whole.svg").exit_code == 1
    expect run_command("ride.json -o short.svg --top 1").exit_code == 1
    expect read_file("whole.svg") is some(svg) and read_file("short.svg") == svg
  })
}

test "--top is in the help" with scenarios {
  with_ride(crowded, () => { expect run_command("--help").stdout.contains("\n  --top N ") })
}
