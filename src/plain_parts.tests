// Compares the survey with a plain reading of the rules for parts, which shares no code with it.
import vectors { vec2 }
import ./blind_spot { BlindSpot }
import ./clearance
import ./design { Wheel }
import ./forces
import ./motion { Point }
import ./ride { Ride }
import ./sketches { Furnished }
import ./snapshot { Snapshot }

// `axle` is the number of the last arm on the way here that has any length.
data Plain {
  kind: Text,
  name: Text,
  ends: (Point, Point),
  radius: F64,
  number: List<Int> = [],
  axle: List<Int> = [],
}

// A walk through the design, which takes each hub's and car's place from a snapshot in turn.
data Walk { left: Snapshot, found: List<Plain> = [] }

fn Walk.add(edit self, take part: Plain) {
  dotted = part.number.map(place => "{place}").join(".")
  part.name = if dotted == "" { "main {part.name}" } else { "{part.name} {dotted}" }
  @found.push(part)
}

fn Walk.visit(edit self, wheel: Wheel, path: List<Int>, axle: List<Int>) {
  hub = @left.hubs.remove(0).position
  if wheel.column_radius_mm is some(mm) {
    @add(Plain {
      kind: "column",
      name: "column",
      ends: (hub, hub),
      radius: F64(mm),
      number: path,
      axle,
    })
  }

  for place in 0..wheel.repeat * wheel.arms.size {
    (arm, number) = (wheel.arms[place % wheel.arms.size], path + [place + 1])
    end = if arm.car is none { @left.hubs[0].position } else { @left.cars.remove(0).position }
    @add(Plain {
      kind: "arm",
      name: "arm",
      ends: (hub, end),
      radius: F64(arm.width_mm) / 2.0,
      number,
      axle,
    })

    next_axle = if arm.length_mm == 0 { axle } else { number }
    if arm.wheel is some(carried) { @visit(carried, number, next_axle) }
    if arm.car is some(car) {
      radius = F64(car.radius_mm)
      @add(Plain { kind: "car", name: car.name, ends: (end, end), radius, number, axle: next_axle })
    }
  }
}

fn plain_parts(model: Ride, ms: Int) -> List<Plain> {
  var walk = Walk { left: model.at(ms) }
  walk.visit(model.design.wheel, [], [])
  var parts = ["car", "column", "arm"].flat_map(
    kind => walk.found.filter(part => part.kind == kind).sorted_by(part => part.number)
  )

  for post in model.design.posts {
    at = vec2(F64(post.x_mm), F64(post.y_mm))
    parts.push(Plain { kind: "post", name: post.name, ends: (at, at), radius: F64(post.radius_mm) })
  }

  if model.design.fence_radius_mm is some(mm) {
    middle = vec2(0.0, 0.0)
    parts.push(Plain { kind: "fence", name: "fence", ends: (middle, middle), radius: F64(mm) })
  }

  parts
}

fn Plain.is_fixed(self) -> Bool { @kind == "post" or @kind == "fence" }

fn Plain.is_checked_against(self, other: Plain) -> Bool {
  if @kind == "car" and other.kind == "car" { return true }
  if other.is_fixed() { return not @is_fixed() }
  if @kind == "car" and other.kind == "arm" {
    (wheel, other_wheel) = (@number[..@number.size - 1], other.number[..other.number.size - 1])
    return other_wheel.size >= wheel.size and other_wheel != wheel and other.axle != @axle
  }

  if @kind != "column" or @axle == other.axle { return false }
  other.kind != "arm" or other.number.size - 1 >= @number.size
}

fn Plain.nearest_to(self, point: Point) -> Point {
  (from, to) = @ends
  if from == to { return from }
  from.mix(to, ((point - from).dot(to - from) / (to - from).length_squared()).clamp(0.0, 1.0))
}

fn plain_gap_mm(a: Plain, b: Plain) -> F64 {
  if b.kind == "fence" {
    return b.radius - max(a.ends.0.length(), a.ends.1.length()) - a.radius
  }

  (center, other) = if a.kind == "arm" { (b.ends.0, a) } else { (a.ends.0, b) }
  (other.nearest_to(center) - center).length() - a.radius - b.radius
}

test "the parts, the pairs, their gaps and their order match the plain reading" (drawn: Furnished) {
  model = drawn.build()
  end_ms = model.schedule.end_ms
  moments = List.filled_by(end_ms / 700 + 2, step => plain_parts(model, min(step * 700, end_ms)))
  parts = moments[0]
  expect model.parts.map(part => part.name) == parts.map(part => part.name)

  var gaps = Map<(Int, Int), F64>()
  for second, later in parts {
    for first, earlier in parts[..second] {
      if earlier.is_checked_against(later) or later.is_checked_against(earlier) {
        gaps[(first, second)] = moments.map(now => plain_gap_mm(now[first], now[second])).min()
          else panic("a ride has samples")
      }
    }
  }

  found = clearance.survey(model, 700).approaches
  expect found.size == gaps.size
  expect found.map(approach => (approach.gap, approach.second, approach.first)).is_sorted()
  for approach in found {
    expect gaps.swap_remove((approach.first, approach.second)) is some(mm)
      and mm.is_near(F64(approach.gap) / 1000.0, 0.00051)
  }
}

fn strip(edit wheel: Wheel) {
  wheel.column_radius_mm = none
  for edit arm in wheel.arms {
    arm.width_mm = 0
    if edit arm.wheel is some(carried) { strip(edit carried) }
  }
}

test "other parts change nothing about the plan, the forces or any two cars" (drawn: Furnished) {
  full = drawn.build()
  var stripped = design.Design { ..full.design, posts: [], fence_radius_mm: none }
  strip(edit stripped.wheel)
  bare = ride.build(stripped)
  expect full.schedule == bare.schedule and forces.peaks(full, 90) == forces.peaks(bare, 90)
  expect BlindSpot(full, 90) == BlindSpot(bare, 90)
  expect clearance.survey(full, 90).approaches.filter(approach => approach.second < full.cars.size)
    == clearance.survey(bare, 90).approaches.filter(approach => approach.second < bare.cars.size)
}
