// A ride that's been accepted, with its assembly, its parts and its schedule.
import ./assembly { Arm, Assembly, Car, Hub, Seat }
import ./design { Design, Wheel }
import ./inventory { are_in_order, lists_all }
import ./motion
import ./part { Part }
import ./repeat
import ./schedule { Drive, Schedule }
import ./snapshot { Snapshot }

// `owners` is "seats" or "parts".
pub data SharedName { name: Text, owners: Text }

// Only `build` can make one, so its claims hold for the ride that's reported and drawn.
pub type Ride {
  pub readonly design: Design,
  pub readonly schedule: Schedule,
  pub readonly hubs: List<Hub>,
  pub readonly arms: List<Arm>,
  pub readonly cars: List<Car>,
  pub readonly seats: List<Seat>,
  pub readonly parts: List<Part>,
}
  claim @schedule.follows(@design)

  // Every copy of every wheel has a hub, which that wheel's own drive turns.
  claim are_driven(@hubs.map(hub => hub.drive), @schedule.drives, @design.wheel.copies())

  // Every copy of every car is on the ride, at its own size.
  claim @cars.map(car => car.radius) == @design.wheel.cars().map(car => car.radius_mm)

  // So is every copy of every column and arm.
  claim every at, wheel in @design.wheel.copies() {
    at < @hubs.size and @hubs[at].column_radius == wheel.column_radius_mm
  }

  claim @arms.map(arm => arm.width) == @design.wheel.widths()

  claim lists_all(@parts, @design, @hubs, @arms, @cars)
  claim are_in_order(@parts)

  // A seat's name, in the report or after --seat, can mean only one seat.
  claim are_distinct(@seats.map(seat => seat.name))

  // A name in a finding can mean only one part.
  claim are_distinct(@parts.map(part => part.name))

spec fn are_distinct(names: [Text]) -> Bool {
  every second in 0..names.size, first in 0..second { names[first] != names[second] }
}

spec fn are_driven(numbers: [Int], drives: [Drive], wheels: [Wheel]) -> Bool {
  numbers.size == wheels.size and every at, wheel in wheels {
    0 <= numbers[at] < drives.size and drives[numbers[at]].belongs_to(wheel)
  }
}

pub fn build(design: Design) -> Ride {
  claim if succeeds { identical(result.design, design) }
  claim if fails { schedule.plan failed _ or check_names failed _ }

  planned = schedule.plan(design)
  var built = Assembly {}
  built.add_wheel(design.wheel, 0, none, "")
  parts = inventory.list_parts(design, built)
  Assembly { hubs, arms, cars, seats } = take built

  // A car's own name may end like a seat's, as "Hut 1 seat" does.
  check_names(seats.map(seat => seat.name), "seats")
  check_names(parts.map(part => part.name), "parts")
  Ride { design, schedule: planned, hubs, arms, cars, seats, parts }
}

fn check_names(names: [Text], owners: Str) {
  claim succeeds == are_distinct(names)

  var seen = Set<Text>()
  for at, name in names {
    invariant every other: Text {
      seen.has(other) == any done in 0..at { names[done] == other }
    }

    if seen.has(name) { fail SharedName { name, owners } }
    seen.add(name)
  }
}

pub fn Ride.at(self, ms: Int) -> Snapshot { @at_seconds(motion.seconds(ms)) }

pub fn Ride.at_seconds(self, time: F64) -> Snapshot { snapshot.at(@schedule, @hubs, @cars, time) }

pub fn Ride.repeat_time(self) -> repeat.Fraction? {
  claim (result is none) == every wheel in @design.wheel.kinds() { wheel.rpm.turns == 0 }

  // The design's wheels are all back after a/b seconds just when that's a multiple of the time.
  claim if result is some(time) {
    time.top.value() > 0 and time.bottom.value() > 0 and every a: Int, b: Int {
      if a > 0 and b > 0 {
        repeat.are_all_back(@design.wheel.kinds().map(wheel => wheel.rpm), a, b)
          == repeat.is_whole(time.bottom.value(), time.top.value(), a, b)
      }
    }
  }

  repeat.repeat_time(@schedule.drives.map(drive => drive.run.speed))
}
