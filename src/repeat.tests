fn speeds_of(texts: [Str]) -> List<Speed> {
  texts.map(text => Speed.read(text) else panic("that's a speed"))
}

fn time_for(texts: [Str]) -> Text {
  repeat_time(speeds_of(texts)).map(time => "{time}") else "never"
}

test "repeat times that were worked out by hand" {
  expect time_for(["6"]) == "10"
  expect time_for(["4.5", "-27/2"]) == "40/3"
  expect time_for(["100/3", "45", "78"]) == "180"
  expect time_for(["0", "7"]) == "60/7"
  expect time_for(["0", "0"]) == "never"
  expect time_for([]) == "never"
}

test "a repeat time may be too large for 64 bits" {
  texts: List<Str> = ["1/999983", "1/999979", "1/999961", "1/999959"]
  expect time_for(texts) == "59992920299754640714250580"
}

type Small = Int where 1 <= it <= 6

// With at most 6 turns in a whole number of minutes, a wheel can only be back on a whole second.
test "matches a search, second by second" (wheels: List<(Small, Small)>) {
  if wheels.is_empty() { return }
  var seconds = 1
  while not wheels.all(((turns, minutes)) => seconds * turns % (60 * minutes) == 0) { seconds += 1 }

  speeds = wheels.map(((turns, minutes)) => Speed { turns, minutes })
  time = repeat_time(speeds) else panic("a wheel turns")
  expect "{time}" == "{seconds}"
  for speed in speeds {
    expect "{turns_in(time, speed)}" == "{seconds * speed.turns / (60 * speed.minutes)}"
  }
}
