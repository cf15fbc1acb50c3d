import ../probes { is_near }
import ../sketches
import ./viewer { Element, Picture }

// The place that's this far along a line. Like Chromium, this adds up its length in 32-bit floats.
fn point_along(line: [Point], distance: F64) -> Point {
  var covered = F32(0)
  for at in 1..line.size {
    next = covered + F32((line[at] - line[at - 1]).length())
    if next > covered and F64(next) >= distance {
      return line[at - 1].mix(line[at], (distance - F64(covered)) / F64(next - covered))
    }

    covered = next
  }

  line[line.size - 1]
}

// Where a seat's trail ends on the page, and how long it is. Just one of its dashes may show.
fn trail_at(picture: Picture, seat: Int, ms: Int) -> (Point, F64) {
  var trail = -1, found = List<(Point, F64)>()
  for slot in picture.elements {
    if slot.get("class") == "trail" { trail += 1 }
    if trail != seat or not slot.link(ms).starts_with("#path") { continue }
    group = picture.elements[slot.parent else panic("a dash has a group")]
    [length, _] = viewer.numbers(group.get("stroke-dasharray")) else panic("not a dash and a gap")
    distance = length - group.tracks[0].amounts(ms)[0]
    head =
      point_along(viewer.points(picture.only("id", slot.link(ms)[1..]).get("points")), distance)
    found.push((picture.pose(slot, ms).point(head.x, head.y), min(distance, length)))
  }

  expect found.size == 1
  found[0]
}

test "each seat follows its drawn path, at the head of its trail" {
  picture = viewer.show(sketches.crowded())
  dots = picture.all("class", "seat")
  expect picture.all("class", "trail").size == dots.size
  for ms in picture.moments() {
    for seat, dot in dots {
      expect is_near(trail_at(picture, seat, ms).0, picture.pose(dot, ms).origin, 0.06)
    }
  }
}

type Slowness = Int where 0 <= it <= 14

test "at any speed, a long path's trail ends at its seat, and has its full length" (
  slowness: Slowness,
  start: u8,
) {
  timeline = Timeline { frame_ms: 10, frames: 20_000 }
  places = List.filled_by(timeline.frames, frame => {
    motion.heading(F64(start) + 3.0 * F64(frame) / 2.0.powi(slowness))
      .scale(280.0)
      .map(n => n.round_to(1))
  })

  picture = viewer.parse(draw(timeline, [Track { color: "red", places }]).xml())
  covered = distances(places)

  // The dashes change over at these frames.
  for frame in cut(covered).map(stretch => stretch.to - 1) {
    for ms in [10 * frame, 10 * frame + 5, 10 * frame + 10, 10 * frame + 15] {
      if ms > timeline.duration_ms() { continue }
      seat = places[ms / 10].mix(places[ms.ceil_div(10)], 0.5)
      (head, length) = trail_at(picture, 0, ms)
      expect is_near(head, seat, 1.0) and length == 220.0
    }
  }
}
