// Starts in 4 s and cruises for 10 s, which at 6 rpm makes 1.2 turns.
fn six_rpm(braking_limit: BrakingLimit, loading_positions: Count = 1) -> Run {
  speed = Speed { turns: 6, minutes: 1 }
  Run { speed, start_ms: 4000, full_speed_ms: 10_000, loading_positions, braking_limit }
}

fn outline(runs: [Run], least_ms: Millis) -> Text {
  slowdown = plan(runs, least_ms) else return "none"
  "{slowdown.ms} {slowdown.stops.map(stop => (stop.braking_seconds(), stop.steps))}"
}

test "a slowdown that already lands is left alone" {
  expect outline([six_rpm(9)], 16_000) == "16000 [(16, 2)]"
}

test "a wheel keeps its speed for a while, to reach its platform" {
  expect outline([six_rpm(9)], 10_000) == "10000 [(4, 2)]"
}

test "the slowdown grows until the braking is exactly at its limit" {
  expect outline([six_rpm(3)], 1000) == "9500 [(3, 2)]"
}

test "more loading positions allow an earlier stop" {
  expect outline([six_rpm(3, loading_positions: 2)], 1000) == "4500 [(3, 3)]"
}

test "one wheel can make another go round again" {
  expect outline([six_rpm(9), six_rpm(0.5)], 1000) == "27000 [(18, 3), (18, 3)]"
}

test "a wheel that doesn't turn is always on its loading position" {
  still = Run { ..six_rpm(0.001), speed: Speed { turns: 0, minutes: 1 } }
  expect outline([still], 1000) == "1000 [(1, 0)]"
}

test "the largest numbers don't overflow" {
  run = Run {
    speed: Speed { turns: 1_000_000, minutes: each(1, 999_999) },
    start_ms: longest_ms,
    full_speed_ms: 2 * longest_ms,
    loading_positions: 1000,
    braking_limit: 1_000_000,
  }

  expect plan([run], longest_ms) is not none
}

test "a wheel that can't land within a day has no plan" {
  crawling = Run { ..six_rpm(1), speed: Speed { turns: 1, minutes: 1_000_000 } }
  expect plan([crawling], longest_ms - 1000) is none
}

// Its braking takes all but 0.75 s of a day, which leaves it little choice of where to stop.
test "a wheel that couldn't land in exactly a day may still land sooner" {
  run = Run { ..six_rpm(0.001), speed: Speed { turns: 115_199, minutes: 2000 } }
  expect plan([run], longest_ms) is none
  expect plan([run], 1000) is some(sooner) and sooner.ms == 86_399_459
}
