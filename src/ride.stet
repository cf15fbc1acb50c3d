// The ride as it's built: every copy of every wheel, car and seat, and the schedule that they run.
import colors
import math { tau }
import vectors { vec2 }
import ./design { Design, Wheel }
import ./motion { Body, Point }
import ./part { Anchor, Kind, Part, Shape }
import ./repeat
import ./schedule { Drive, Schedule }

// The end of an arm, in the axes of the hub that it belongs to. If the arm has no length, its
// end is still on that hub's axle.
pub data Mount { hub: Int, offset: Point, angle: F64, axle: Int? }

// Only the main wheel has no mount. A hub comes after the one that carries it.
pub data Hub {
  drive: Int,
  mount: Mount?,
  loading_angle: F64,
  number: Text,  // That of the arm that carries it.
  depth: Int,    // How many wheels it's carried by.
  axle: Int,     // An axle is known by the first hub that's on it.
  column_radius: design.Radius?,
}

// Arms are numbered as cars are. One comes just before those of the wheel that it carries.
pub data Arm { number: Text, end: Mount, width: design.Length, load: Anchor }

// A car's name ends with its number, such as 2.3 for the third arm of the wheel on the second.
pub data Car { name: Text, number: Text, mount: Mount, radius: design.Radius, color: colors.Color? }

pub data Seat { name: Text, car: Int, offset: Point, facing: F64 }

// `owners` is "seats" or "parts".
pub data SharedName { name: Text, owners: Text }

// Only `build` can make one, so its claims hold for the ride that's reported and drawn.
pub type Ride {
  pub readonly design: Design,
  pub readonly schedule: Schedule,
  pub readonly hubs: List<Hub>,
  pub readonly arms: List<Arm>,
  pub readonly cars: List<Car>,
  pub readonly seats: List<Seat>,
  pub readonly parts: List<Part>,
}
  claim @schedule.follows(@design)

  // Every copy of every wheel has a hub, which that wheel's own drive turns.
  claim are_driven(@hubs.map(hub => hub.drive), @schedule.drives, @design.wheel.copies())

  // Every copy of every car is on the ride, at its own size.
  claim @cars.map(car => car.radius) == @design.wheel.cars().map(car => car.radius_mm)

  // So is every copy of every column and arm.
  claim every at, wheel in @design.wheel.copies() {
    at < @hubs.size and @hubs[at].column_radius == wheel.column_radius_mm
  }

  claim @arms.map(arm => arm.width) == @design.wheel.widths()

  claim lists_all(@parts, @design, @hubs, @arms, @cars)
  claim are_in_order(@parts, :fence)

  // A seat's name, in the report or after --seat, can mean only one seat.
  claim are_distinct(@seats.map(seat => seat.name))

  // A name in a finding can mean only one part.
  claim are_distinct(@parts.map(part => part.name))

// Nothing that could clash is left out of the parts, and each has its own place and size. The cars
// are first.
spec fn lists_all(parts: [Part], design: Design, hubs: [Hub], arms: [Arm], cars: [Car]) -> Bool {
  cars.size <= parts.size
    and (every at, car in cars {
      parts[at].name == car.name
        and parts[at].stands_for(:car, :car(at), :car(at), 2 * car.radius.units)
    })
    and (every at, hub in hubs {
      if hub.column_radius is some(radius) { lists(parts, :column, :hub(at), radius) }
    })
    and are_arms(parts.filter(part => part.kind is :arm), arms)
    and are_posts(parts.filter(part => part.kind is :post), design.posts)
    and (design.fence_radius_mm is not some(radius)
      or lists(parts, :fence, :ground(vec2(0.0, 0.0)), radius))
}

spec fn lists(parts: [Part], kind: Kind, at: Anchor, radius: design.Radius) -> Bool {
  any part in parts { part.stands_for(kind, at, at, 2 * radius.units) }
}

spec fn are_arms(parts: [Part], arms: [Arm]) -> Bool {
  parts.size == arms.size and every at, arm in arms {
    parts[at].stands_for(:arm, :hub(arm.end.hub), arm.load, arm.width.units)
  }
}

spec fn are_posts(parts: [Part], posts: [design.Post]) -> Bool {
  parts.size == posts.size and every at, post in posts {
    foot = Anchor.ground(vec2(F64(post.x_mm), F64(post.y_mm)))
    parts[at].stands_for(:post, foot, foot, 2 * post.radius_mm.units)
  }
}

// Parts go by kind, as `is_checked` and `gap_between` expect, and none is of a kind after `last`.
spec fn are_in_order(parts: [Part], last: Kind) -> Bool {
  (every part in parts { Int(part.kind) <= Int(last) })
    and every second in 0..parts.size, first in 0..second {
      Int(parts[first].kind) <= Int(parts[second].kind)
    }
}

spec fn are_distinct(names: [Text]) -> Bool {
  every second in 0..names.size, first in 0..second { names[first] != names[second] }
}

spec fn are_driven(numbers: [Int], drives: [Drive], wheels: [Wheel]) -> Bool {
  numbers.size == wheels.size and every at, wheel in wheels {
    0 <= numbers[at] < drives.size and drives[numbers[at]].belongs_to(wheel)
  }
}

// A ride, while it's being put together.
data Assembly {
  hubs: List<Hub> = [],
  arms: List<Arm> = [],
  cars: List<Car> = [],
  seats: List<Seat> = [],
}

// The ride's hubs and cars at one moment, in the ride's own order.
pub data Snapshot { hubs: List<Body>, cars: List<Body> }

pub fn build(design: Design) -> Ride {
  claim if succeeds { identical(result.design, design) }
  claim if fails { schedule.plan failed _ or check_names failed _ }

  planned = schedule.plan(design)
  var assembly = Assembly {}
  assembly.add_wheel(design.wheel, 0, none, "")
  parts = assembly.parts(design)
  Assembly { hubs, arms, cars, seats } = take assembly

  // A car's own name may end like a seat's, as "Hut 1 seat" does.
  check_names(seats.map(seat => seat.name), "seats")
  check_names(parts.map(part => part.name), "parts")
  Ride { design, schedule: planned, hubs, arms, cars, seats, parts }
}

fn check_names(names: [Text], owners: Str) {
  claim succeeds == are_distinct(names)

  var seen = Set<Text>()
  for at, name in names {
    invariant every other: Text {
      seen.has(other) == any done in 0..at { names[done] == other }
    }

    if seen.has(name) { fail SharedName { name, owners } }
    seen.add(name)
  }
}

spec fn is_at(wheels: [Wheel], at: Int, wheel: Wheel) -> Bool {
  0 <= at < wheels.size and identical(wheels[at], wheel)
}

// `path` has the number of each arm on the way here. It's what tells the cars' names apart.
fn Assembly.add_wheel(edit self, wheel: Wheel, drive: Int, mount: Mount?, path: Str) {
  // It adds a hub for each copy of a wheel. Counted from `drive`, that hub's drive has the same
  // place as its wheel has in this wheel's family.
  claim @hubs.size == old @hubs.size + wheel.copies().size
  claim every at, hub in old @hubs { identical(@hubs[at], hub) }
  claim every at, built in wheel.copies() {
    is_at(wheel.kinds(), @hubs[old @hubs.size + at].drive - drive, built)
  }

  claim every at, built in wheel.copies() {
    @hubs[old @hubs.size + at].column_radius == built.column_radius_mm
  }

  claim @cars.map(car => car.radius)
    == (old @cars).map(car => car.radius) + wheel.cars().map(car => car.radius_mm)

  claim @arms.map(arm => arm.width) == (old @arms).map(arm => arm.width) + wheel.widths()

  hub = @hubs.size
  axle = mount?.axle else hub
  @hubs.push(Hub {
    drive,
    mount,
    loading_angle: F64(wheel.angle_deg).to_radians(),
    number: path.trim_suffix("."),
    depth: if mount is some(base) { @hubs[base.hub].depth + 1 } else { 0 },
    axle,
    column_radius: wheel.column_radius_mm,
  })

  for round in 0..wheel.repeat {
    // The claims above hold of the rounds so far, and in the inner loop, of the arms so far.
    spec rounds = [wheel] + design.repeated(wheel.arms.flat_map(arm => arm.copies()), round)

    invariant @hubs.size == hub + rounds.size
    invariant every at, before in old @hubs { identical(@hubs[at], before) }
    invariant every at, built in rounds {
      is_at(wheel.kinds(), @hubs[hub + at].drive - drive, built)
    }

    invariant @cars.map(car => car.radius)
      == (old @cars).map(car => car.radius)
        + design.repeated(wheel.arms.flat_map(arm => arm.cars()), round).map(car => car.radius_mm)

    invariant every at, built in rounds { @hubs[hub + at].column_radius == built.column_radius_mm }
    invariant @arms.map(arm => arm.width)
      == (old @arms).map(arm => arm.width)
        + design.repeated(wheel.arms.flat_map(arm => arm.widths()), round)

    var next_drive = drive + 1
    for index, arm in wheel.arms {
      spec done = rounds + wheel.arms[..index].flat_map(each => each.copies())

      invariant next_drive == drive + 1 + wheel.arms[..index].flat_map(each => each.kinds()).size
      invariant @hubs.size == hub + done.size
      invariant every at, before in old @hubs { identical(@hubs[at], before) }
      invariant every at, built in done {
        is_at(wheel.kinds(), @hubs[hub + at].drive - drive, built)
      }

      invariant @cars.map(car => car.radius)
        == (old @cars).map(car => car.radius)
          + (
            design.repeated(wheel.arms.flat_map(each => each.cars()), round)
              + wheel.arms[..index].flat_map(each => each.cars())
          ).map(car => car.radius_mm)

      invariant every at, built in done { @hubs[hub + at].column_radius == built.column_radius_mm }
      invariant @arms.map(each => each.width)
        == (old @arms).map(each => each.width)
          + design.repeated(wheel.arms.flat_map(each => each.widths()), round)
          + wheel.arms[..index].flat_map(each => each.widths())

      number = round * wheel.arms.size + index
      angle = tau * F64(number) / F64(wheel.repeat * wheel.arms.size)
      offset = motion.heading(angle).scale(F64(arm.length_mm))
      end = Mount { hub, offset, angle, axle: if arm.length_mm == 0 { axle } else { none } }
      load: Anchor = if arm.car is none { :hub(@hubs.size) } else { :car(@cars.size) }
      @arms.push(Arm { number: "{path}{number + 1}", end, width: arm.width_mm, load })
      if arm.car is some(car) { @add_car(car, end, "{path}{number + 1}") }
      if arm.wheel is some(carried) {
        @add_wheel(carried, next_drive, end, "{path}{number + 1}.")
        next_drive += carried.family().size
      }
    }
  }
}

fn Assembly.add_car(edit self, car: design.Car, mount: Mount, path: Str) {
  name = "{car.name} {path}"
  for index, seat in car.seats {
    @seats.push(Seat {
      name: if car.seats.size == 1 { name } else { "{name} seat {index + 1}" },
      car: @cars.size,
      offset: vec2(F64(seat.out_mm), F64(seat.left_mm)),
      facing: F64(seat.facing_deg).to_radians(),
    })
  }

  @cars.push(Car { name, number: path, mount, radius: car.radius_mm, color: car.color })
}

fn Assembly.parts(self, design: Design) -> List<Part> {
  claim lists_all(result, design, @hubs, @arms, @cars)
  claim are_in_order(result, :fence)

  var parts = List<Part>()
  for index, car in @cars {
    Mount { hub, axle, .. } = car.mount
    round = round_part(car.name, :car, :car(index), car.radius)
    parts.push(Part { ..round, axle, hub, depth: @hubs[hub].depth })
  }

  for index, hub in @hubs {
    radius = hub.column_radius else continue
    name: Text = if hub.mount is none { "main column" } else { "column {hub.number}" }
    round = round_part(name, :column, :hub(index), radius)
    parts.push(Part { ..round, axle: hub.axle, hub: index, depth: hub.depth })
  }

  for arm in @arms {
    hub = arm.end.hub
    Hub { axle, depth, .. } = @hubs[hub]
    (name, width) = ("arm {arm.number}", arm.width.units)
    parts.push(Part { name, kind: :arm, from: :hub(hub), to: arm.load, width, axle, hub, depth })
  }

  for post in design.posts {
    invariant are_in_order(parts, :post)

    foot = vec2(F64(post.x_mm), F64(post.y_mm))
    parts.push(round_part(post.name, :post, :ground(foot), post.radius_mm))
  }

  if design.fence_radius_mm is some(radius) {
    parts.push(round_part("fence", :fence, :ground(vec2(0.0, 0.0)), radius))
  }

  parts
}

fn round_part(name: Str, kind: Kind, at: Anchor, radius: design.Radius) -> Part {
  Part { name, kind, from: at, to: at, width: 2 * radius.units }
}

pub fn Ride.at(self, ms: Int) -> Snapshot { @at_seconds(motion.seconds(ms)) }

pub fn Ride.at_seconds(self, time: F64) -> Snapshot {
  turnings = @schedule.drives.map(drive => motion.turning(drive, @schedule.end_ms, time))
  var hubs = List<Body>()
  for hub in @hubs {
    base = if hub.mount is some(mount) { mount.body(hubs) } else { motion.ground() }
    hubs.push(base.spin(motion.Turning { angle: hub.loading_angle }).spin(turnings[hub.drive]))
  }

  cars = @cars.map(car => car.mount.body(hubs))
  Snapshot { hubs, cars }
}

fn Mount.body(self, hubs: [Body]) -> Body { hubs[@hub].carry(@offset, @angle) }

// The seat's own x axis points the way that its rider faces.
pub fn Snapshot.seat(self, seat: Seat) -> Body { @cars[seat.car].carry(seat.offset, seat.facing) }

pub fn Snapshot.shape(self, part: Part) -> Shape {
  claim result.kind == part.kind and result.width == part.width
  claim if part.to is :car(car) { identical(result.to, @cars[car].position) }

  Shape { kind: part.kind, from: @position(part.from), to: @position(part.to), width: part.width }
}

fn Snapshot.position(self, anchor: Anchor) -> Point {
  match anchor {
    :car(car) => @cars[car].position
    :hub(hub) => @hubs[hub].position
    :ground(point) => point
  }
}

pub fn Ride.repeat_time(self) -> repeat.Fraction? {
  claim (result is none) == every wheel in @design.wheel.kinds() { wheel.rpm.turns == 0 }

  // The design's wheels are all back after a/b seconds just when that's a multiple of the time.
  claim if result is some(time) {
    time.top.value() > 0 and time.bottom.value() > 0 and every a: Int, b: Int {
      if a > 0 and b > 0 {
        repeat.are_all_back(@design.wheel.kinds().map(wheel => wheel.rpm), a, b)
          == repeat.is_whole(time.bottom.value(), time.top.value(), a, b)
      }
    }
  }

  repeat.repeat_time(@schedule.drives.map(drive => drive.run.speed))
}
