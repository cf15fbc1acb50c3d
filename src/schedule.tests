import ./sketches

// The main wheel starts a second late, and the one that it carries three.
const staggered = `
  "wheel": { "name": "main", "rpm": 6, "braking_limit": 9, "wait_s": 1, "arms": [
    { "length_mm": 100, "wheel": {
      "name": "late", "rpm": -12, "braking_limit": 9, "wait_s": 3,
      "arms": [{ "length_mm": 10, "car": { "name": "Car", "radius_mm": 5 } }]
    } }
  ] }
  `

test "a schedule that was worked out by hand" {
  planned = sketches.with_program(staggered, start_s: 4, cruise_s: 10, stop_s: 9).schedule
  expect (planned.cruise_from_ms, planned.slowdown_from_ms, planned.end_ms)
    == (7000, 17_000, 26_000)

  // "main" makes 0.2 turns as it starts, 1.5 at full speed and 0.3 as it brakes. "late" makes 0.4,
  // 3.4 and 0.2.
  expect planned.drives.map(drive => (drive.stop.braking_seconds(), drive.stop.steps))
    == [(6.0, 2), (2.0, 4)]
}

test "a ride that couldn't land within a day of braking is refused" {
  crawling = staggered.replace(`"rpm": 6`, `"rpm": "1/1000000"`)
  expect sketches.with_program(crawling, stop_s: 86_399) fails NoSlowdown { wheel: "main" }
}

test "a refusal names a carried wheel only if the one that carries it could land" {
  carried = staggered.replace(`"rpm": -12`, `"rpm": "1/1000000"`)
  both = carried.replace(`"rpm": 6`, `"rpm": "1/1000000"`)
  expect sketches.with_program(carried) fails NoSlowdown { wheel: "late" }
  expect sketches.with_program(both) fails NoSlowdown { wheel: "main" }
}
