// Puts a design together: every copy of every wheel, arm, car and seat, and what each is fixed to.
import colors
import math { tau }
import vectors { vec2 }
import ./design { Wheel }
import ./motion { Point }
import ./part { Anchor }

// The end of an arm, in the axes of the hub that it belongs to. If the arm has no length, its
// end is still on that hub's axle.
pub data Mount { hub: Int, offset: Point, angle: F64, axle: Int? }

// Only the main wheel has no mount. A hub comes after the one that carries it.
pub data Hub {
  drive: Int,
  mount: Mount?,
  loading_angle: F64,
  number: Text,  // That of the arm that carries it.
  depth: Int,    // How many wheels it's carried by.
  axle: Int,     // An axle is known by the first hub that's on it.
  column_radius: design.Radius?,
}

// Arms are numbered as cars are. One comes just before those of the wheel that it carries.
pub data Arm { number: Text, end: Mount, width: design.Length, load: Anchor }

// A car's name ends with its number, such as 2.3 for the third arm of the wheel on the second.
pub data Car { name: Text, number: Text, mount: Mount, radius: design.Radius, color: colors.Color? }

pub data Seat { name: Text, car: Int, offset: Point, facing: F64 }

pub data Assembly {
  hubs: List<Hub> = [],
  arms: List<Arm> = [],
  cars: List<Car> = [],
  seats: List<Seat> = [],
}

spec fn is_at(wheels: [Wheel], at: Int, wheel: Wheel) -> Bool {
  0 <= at < wheels.size and identical(wheels[at], wheel)
}

// `number` is that of the arm that carries the wheel, and is empty for the main wheel.
pub fn Assembly.add_wheel(edit self, wheel: Wheel, drive: Int, mount: Mount?, number: Str) {
  // It adds a hub for each copy of a wheel. Counted from `drive`, that hub's drive has the same
  // place as its wheel has in this wheel's family.
  claim @hubs.size == old @hubs.size + wheel.copies().size
  claim every at, hub in old @hubs { identical(@hubs[at], hub) }
  claim every at, built in wheel.copies() {
    is_at(wheel.kinds(), @hubs[old @hubs.size + at].drive - drive, built)
  }

  claim every at, built in wheel.copies() {
    @hubs[old @hubs.size + at].column_radius == built.column_radius_mm
  }

  claim @cars.map(car => car.radius)
    == (old @cars).map(car => car.radius) + wheel.cars().map(car => car.radius_mm)

  claim @arms.map(arm => arm.width) == (old @arms).map(arm => arm.width) + wheel.widths()

  hub = @hubs.size
  axle = mount?.axle else hub
  @hubs.push(Hub {
    drive,
    mount,
    loading_angle: F64(wheel.angle_deg).to_radians(),
    number,
    depth: if mount is some(base) { @hubs[base.hub].depth + 1 } else { 0 },
    axle,
    column_radius: wheel.column_radius_mm,
  })

  for round in 0..wheel.repeat {
    // The claims above hold of the rounds so far, and in the inner loop, of the arms so far.
    spec rounds = [wheel] + design.repeated(wheel.arms.flat_map(arm => arm.copies()), round)

    invariant @hubs.size == hub + rounds.size
    invariant every at, before in old @hubs { identical(@hubs[at], before) }
    invariant every at, built in rounds {
      is_at(wheel.kinds(), @hubs[hub + at].drive - drive, built)
    }

    invariant @cars.map(car => car.radius)
      == (old @cars).map(car => car.radius)
        + design.repeated(wheel.arms.flat_map(arm => arm.cars()), round).map(car => car.radius_mm)

    invariant every at, built in rounds { @hubs[hub + at].column_radius == built.column_radius_mm }
    invariant @arms.map(arm => arm.width)
      == (old @arms).map(arm => arm.width)
        + design.repeated(wheel.arms.flat_map(arm => arm.widths()), round)

    var next_drive = drive + 1
    for index, arm in wheel.arms {
      spec done = rounds + wheel.arms[..index].flat_map(each => each.copies())

      invariant next_drive == drive + 1 + wheel.arms[..index].flat_map(each => each.kinds()).size
      invariant @hubs.size == hub + done.size
      invariant every at, before in old @hubs { identical(@hubs[at], before) }
      invariant every at, built in done {
        is_at(wheel.kinds(), @hubs[hub + at].drive - drive, built)
      }

      invariant @cars.map(car => car.radius)
        == (old @cars).map(car => car.radius)
          + (
            design.repeated(wheel.arms.flat_map(each => each.cars()), round)
              + wheel.arms[..index].flat_map(each => each.cars())
          ).map(car => car.radius_mm)

      invariant every at, built in done { @hubs[hub + at].column_radius == built.column_radius_mm }
      invariant @arms.map(each => each.width)
        == (old @arms).map(each => each.width)
          + design.repeated(wheel.arms.flat_map(each => each.widths()), round)
          + wheel.arms[..index].flat_map(each => each.widths())

      place = round * wheel.arms.size + index
      arm_number = number_arm(number, place)
      angle = tau * F64(place) / F64(wheel.repeat * wheel.arms.size)
      offset = motion.heading(angle).scale(F64(arm.length_mm))
      end = Mount { hub, offset, angle, axle: if arm.length_mm == 0 { axle } else { none } }
      load: Anchor = if arm.car is none { :hub(@hubs.size) } else { :car(@cars.size) }
      @arms.push(Arm { number: arm_number, end, width: arm.width_mm, load })
      if arm.car is some(car) { @add_car(car, end, arm_number) }
      if arm.wheel is some(carried) {
        @add_wheel(carried, next_drive, end, arm_number)
        next_drive += carried.family().size
      }
    }
  }
}

fn number_arm(wheel_number: Str, place: Int) -> Text {
  if wheel_number.is_empty() { "{place + 1}" } else { "{wheel_number}.{place + 1}" }
}

expect [number_arm("", 0), number_arm("2", 2), number_arm("2.3", 9)] == ["1", "2.3", "2.3.10"]

fn Assembly.add_car(edit self, car: design.Car, mount: Mount, number: Str) {
  name = "{car.name} {number}"
  for index, seat in car.seats {
    @seats.push(Seat {
      name: if car.seats.size == 1 { name } else { "{name} seat {index + 1}" },
      car: @cars.size,
      offset: vec2(F64(seat.out_mm), F64(seat.left_mm)),
      facing: F64(seat.facing_deg).to_radians(),
    })
  }

  @cars.push(Car { name, number, mount, radius: car.radius_mm, color: car.color })
}
