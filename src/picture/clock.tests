import ../ride { Ride }
import ../sketches { Abrupt }
import ./viewer { Picture }

// What the clock says at this time, read from left to right.
fn read_clock(picture: Picture, ms: Int) -> Text {
  var marks = List<(F64, Text)>()
  for element in picture.elements {
    if element.get("class") == "clock" and element.get("x") != "" {
      marks.push((picture.pose(element, ms).origin.x + element.number("x"), element.text))
    } else if element.link(ms).strip_prefix("#") is some(id) and id.starts_with("digit") {
      marks.push((picture.pose(element, ms).origin.x, picture.only("id", id).text))
    }
  }

  marks.sorted_by(mark => mark.0).map(mark => mark.1).join("").replace("s", " s")
}

test "the clock moves a frame at a time, and holds the ride's end" {
  picture = viewer.show(sketches.crowded())
  expect picture.frame_ms == 41
  expect [0, 50, 9999, 10_050, 33_496, 33_500, 35_499].map(ms => read_clock(picture, ms))
    == ["0.000 s", "0.041 s", "9.963 s", "10.045 s", "33.456 s", "33.500 s", "33.500 s"]
}

// At a frame, the clock has that frame's time. From the ride's end, it has the end's.
fn expect_true_clock(model: Ride) {
  (picture, end_ms) = (viewer.show(model), model.schedule.end_ms)
  for part in 0..50 {
    ms = end_ms / picture.frame_ms * part / 50 * picture.frame_ms
    expect viewer.milliseconds(read_clock(picture, ms)) == ms
    expect viewer.milliseconds(read_clock(picture, ms + picture.frame_ms - 2)) == ms
  }

  for ms in [end_ms, end_ms + 1000, picture.duration_ms - 1] {
    expect viewer.milliseconds(read_clock(picture, ms)) == end_ms
  }
}

test "the clock keeps time at any frame rate" (abrupt: Abrupt) {
  model = abrupt.build()
  if model.cars.size > 3 or model.schedule.end_ms > 60_000 { return }
  expect_true_clock(model)
}

test "the clock keeps time for an hour" {
  set_time_limit(120s)
  wheel = `
    "wheel": { "name": "main", "rpm": 1, "braking_limit": 1,
      "arms": [{ "length_mm": 100, "car": { "name": "Car", "radius_mm": 10 } }] }
    `
  expect_true_clock(sketches.with_program(wheel, cruise_s: 3600))
}

// A digit changes at 0.28 of 6,750 ms, which floats make a shade more than 1,890.
test "the clock keeps time when a digit's key time is exact" {
  wheel = `
    "wheel": { "name": "main", "rpm": "19/3", "braking_limit": 1000, "repeat": 2,
      "loading_positions": 2,
      "arms": [{ "length_mm": 0, "car": { "name": "Car", "radius_mm": 20 } }] }
    `
  expect_true_clock(sketches.with_ramps(sketches.with_program(wheel, 1, 0, 1), 1, 1000))
}
