import ../probes { is_near }
import ../ride { Ride }
import ../sketches { Sketch }
import ./viewer { Element, Picture }

// A chart's line, as times in milliseconds and values that are read off its scale. The force chart
// is the first on the page.
fn readings(picture: Picture, chart: Int, line: Element) -> List<(Int, F64)> {
  frame = picture.all("class", "chart")[chart]
  label = picture.all("text-anchor", "end")[chart].text
  top = label.words().get(2)?.to_float() else panic("the scale is labeled")
  expect line.parent == frame.parent
  viewer.points(line.get("points"))
    .map(point => (time_at(picture, point), top * (1.0 - point.y / frame.number("height"))))
}

fn time_at(picture: Picture, point: Point) -> Int {
  share = point.x / picture.all("class", "chart")[0].number("width")
  (share * F64(picture.duration_ms)).round().to_int() else panic("it's on the chart")
}

// A tenth of a pixel is about 8 ms on these charts.
fn is_about(ms: Int, wanted: Int) -> Bool { (ms - wanted).abs() <= 5 }

test "the force chart follows the chosen seat" {
  model = sketches.crowded()
  seat = model.seats[each(0..9)]
  picture = viewer.show_from(model, seat)
  found = readings(picture, 0, picture.all("class", "line")[0])
  expect (found.size - 1) * picture.frame_ms == picture.duration_ms
  for frame, (ms, g) in found {
    expect is_about(ms, frame * picture.frame_ms)
    expect g.is_near(probes.force_from_path(model, seat, frame * picture.frame_ms).length(), 0.001)
  }
}

test "the speed chart has each wheel's own speed, in the color of its name" {
  picture = viewer.show(sketches.crowded())
  lines = picture.all("class", "line")[1..]
  names = picture.elements.filter(element => element.tag == "tspan")
  expect names.map(name => name.text) == ["village", "green", "millpond", "hill", "pivot"]
  expect names.map(name => name.get("fill")) == lines.map(line => line.get("stroke"))
  for index, rpm in [4.0, 28.0 / 3.0, 6.0, 5.0, 15.0] {
    found = readings(picture, 1, lines[index])
    for (ms, value) in found {
      if 5000 <= ms <= 17_000 { expect value.is_near(rpm, 0.011) }
      if ms >= 33_500 or (ms <= 1000 and names[index].text == "pivot") { expect value == 0.0 }
    }
  }
}

test "the playheads keep time, and the lighter bands are the cruise" {
  picture = viewer.show(sketches.crowded())
  chart = each(0, 1)
  corner = picture.pose(picture.all("class", "chart")[chart], 0).origin
  playhead = picture.all("class", "playhead")[chart]
  for ms in picture.moments() {
    expect is_about(time_at(picture, picture.pose(playhead, ms).origin - corner), ms)
  }

  expect viewer.numbers(picture.all("class", "cruise")[chart].get("d")) is [from, _, to, ..]
    and is_about(time_at(picture, vec2(from, 0.0)), 5000)
    and is_about(time_at(picture, vec2(to, 0.0)), 17_000)
}

// Each chart's labeled times, in milliseconds. The playhead has to be at each when its time comes.
fn checked_times(picture: Picture, chart: Int) -> List<Int> {
  playhead = picture.all("class", "playhead")[chart]
  ticks = picture.all("class", "ticks")[chart]
  lines =
    viewer.numbers(ticks.get("d")).chunks(3).filter(tick => tick[1] == 0.0).map(tick => tick[0])
  labels = picture.all("class", "time").filter(each => each.parent == ticks.parent)
  expect labels.map(each => each.number("x")) == lines
  labels.map(each => {
    ms = viewer.milliseconds(each.text)
    x = picture.pose(each, 0).point(each.number("x"), 0.0).x
    expect picture.pose(playhead, ms).origin.x.is_near(x, 0.11)
    ms
  })
}

test "both charts are marked in seconds" {
  model = sketches.crowded()
  (picture, chart) = (viewer.show(model), each(0, 1))
  expect checked_times(picture, chart) == [0, 10_000, 20_000, 30_000]

  ticks = viewer.numbers(picture.all("class", "ticks")[chart].get("d")).chunks(3).list()
  expect ticks.count(tick => tick[1] == height) == 17
  for index, tick in ticks[..17] {
    expect is_about(time_at(picture, vec2(tick[0], 0.0)), 2000 * index)
  }
}

test "the seconds are evenly spaced from the ride's start to its end" (sketch: Sketch) {
  model = sketch.build()
  if model.cars.size > 4 or model.schedule.end_ms > 100_000 { return }
  picture = viewer.show(model)
  for chart in [0, 1] {
    times = checked_times(picture, chart)
    expect 2 <= times.size <= 8
    expect times == List.filled_by(model.schedule.end_ms / times[1] + 1, at => at * times[1])
  }
}

// Whether a mark of this class covers that time on the strip.
fn is_marked(picture: Picture, class: Str, ms: Int) -> Bool {
  viewer.numbers(picture.only("class", class).get("d")).chunks(3).any(mark => {
    time_at(picture, vec2(mark[0], 0.0)) <= ms <= time_at(picture, vec2(mark[2], 0.0))
  })
}

test "the strip marks the clash as a clash, and the near misses as near misses" {
  picture = viewer.show(sketches.crowded())
  times = [0, 5726, 7500, 8970, 10_050, 15_000, 20_806, 33_500]
  expect times.filter(ms => is_marked(picture, "mark clash", ms)) == [10_050]
  expect times.filter(ms => is_marked(picture, "mark near-miss", ms)) == [5726, 8970, 20_806]

  // A near miss can't cover a clash.
  marks = picture.elements.filter(element => element.get("class").starts_with("mark "))
  expect marks.map(mark => mark.get("class")) == ["mark near-miss", "mark clash"]
}

test "a rider on the ride's axis has a flat force chart" {
  wheel = `
    "wheel": { "name": "main", "rpm": 6, "braking_limit": 2, "arms": [
      { "length_mm": 50, "wheel": { "name": "back", "rpm": 0, "braking_limit": 2, "angle_deg": 180,
        "arms": [{ "length_mm": 50, "car": { "name": "Car", "radius_mm": 10 } }] } }
    ] }
    `
  model = sketches.with_program(wheel)
  line = viewer.show(model).all("class", "line")[0]
  expect viewer.points(line.get("points")).all(point => point.y == height)
}

// A turntable at 3 rpm that carries a wheel for each name. The first turns at 6 rpm.
fn gardens(names: [Text], rpm_apart: Int = 3) -> Ride {
  arms = List.filled_by(names.size, at => """
    \{ "length_mm": 900, "wheel": \{
      "name": "{names[at]}", "rpm": {6 + rpm_apart * at}, "braking_limit": 40,
      "arms": [\{ "length_mm": 30, "car": \{ "name": "Hut", "radius_mm": 20 } }] } }
    """)
  sketches.with_program("""
    "wheel": \{ "name": "turntable", "rpm": 3, "braking_limit": 40, "arms": [{arms.join(", ")}] }
    """)
}

test "nine wheels have nine colors, and names at full size" {
  picture = viewer.show(gardens(List.filled_by(8, at => "garden wheel {at}")))
  expect Set.of(picture.all("class", "line")[1..].map(line => line.get("stroke"))).size == 9

  names = picture.elements.filter(element => element.tag == "tspan")
  expect names.map(name => picture.pose(name, 0).size) == List.filled(9, 1.0)
}

type Carried = Int where 1 <= it <= 15
type NameLength = Int where 1 <= it <= 16
type Letter = Int where 0 <= it < 52

const letters = "WMmwabcdefghijklnopqrstuvxyzABCDEFGHIJKLNOPQRSTUVXYZ"

fn look(element: Element) -> (Text, Text) {
  (element.get("stroke"), element.get("stroke-dasharray"))
}

test "the first twelve wheels each have a line and a readable entry that match, and no other" (
  carried: Carried,
  length: NameLength,
  letter: Letter,
) {
  names = List.filled_by(carried, at => letters[(letter + at) % 52..][..1].repeat(length))
  picture = viewer.show(gardens(names))
  (lines, swatches) = (picture.all("class", "line")[1..], picture.all("class", "swatch"))
  entries = picture.elements.filter(element => element.tag == "tspan")
  charted = min(carried + 1, 12)
  expect entries.map(entry => entry.text) == ["turntable"] + names.first_items(11)
  expect Set.of(lines.map(line => line.get("stroke"))).size == charted
  expect swatches.map(look) == lines.map(look)
  for index, entry in entries {
    (name, swatch) = (picture.pose(entry, 0), picture.pose(swatches[index], 0))
    expect name.size == 1.0 and entry.get("fill") == lines[index].get("stroke")
    expect is_near(swatch.origin, name.origin, 30.0) and swatch.origin.y == name.origin.y

    (_, cruising) = readings(picture, 1, lines[index])[5000 / picture.frame_ms]
    expect cruising.is_near(3.0 * F64(index + 1), 0.03)
  }

  // The scale fits the wheels that are charted.
  expect picture.all("text-anchor", "end")[1].text == "0 to {3 * charted} rpm"

  notes = picture.elements.filter(element => element.text.ends_with(" left out."))
  expect notes.map(note => note.text.words().first()?.to_int())
    == if carried > 11 { [carried - 11] } else { [] }
}

test "each line has a dot that no other covers, even if the wheels turn alike" {
  picture = viewer.show(gardens(List.filled(11, "garden"), rpm_apart: each(0, 3)))
  (lines, dots) = (picture.all("class", "line")[1..], picture.all("class", "dot"))
  expect dots.map(each => each.get("fill")) == lines.map(each => each.get("stroke"))

  places = dots.map(each => vec2(each.number("cx"), each.number("cy")))
  for index, place in places {
    expect viewer.points(lines[index].get("points")).has(place)
    expect places.count(other => is_near(other, place, 8.0)) == 1
  }
}
