import math { tau }
import vectors { vec2 }
import ./motion { Point }
import ./probes { is_near }
import ./sketches { Sketch }

const mixed = `
  "wheel": { "name": "main", "rpm": 15, "braking_limit": 50, "repeat": 2, "arms": [
    { "length_mm": 100, "wheel": { "name": "a", "rpm": -30, "braking_limit": 50, "arms": [
      { "length_mm": 10, "wheel": { "name": "b", "rpm": 0, "braking_limit": 50, "arms": [
        { "length_mm": 20,
          "car": { "name": "Oak", "radius_mm": 5, "seats": [{}, { "left_mm": 2 }] } }
      ] } }
    ] } },
    { "length_mm": 60, "wheel": {
      "name": "c", "rpm": 5, "braking_limit": 50, "angle_deg": 90,
      "arms": [{ "length_mm": 7, "car": { "name": "Elm", "radius_mm": 5 } }]
    } }
  ] }
  `

test "cars are named by their arms, and each hub has its own wheel's drive" {
  ride = sketches.with_program(mixed)
  expect ride.cars.map(car => car.name) == ["Oak 1.1.1", "Elm 2.1", "Oak 3.1.1", "Elm 4.1"]
  expect ride.seats[..3].map(seat => seat.name)
    == ["Oak 1.1.1 seat 1", "Oak 1.1.1 seat 2", "Elm 2.1"]
  expect ride.hubs.map(hub => ride.schedule.drives[hub.drive].name).join(" ") == "main a b c a b c"
}

test "positions that were worked out by hand" {
  ride = sketches.with_program(mixed)
  expect is_near(ride.at(0).seat(ride.seats[1]).position, vec2(130.0, 2.0), 1e-9)
  expect is_near(ride.at(0).cars[1].position, vec2(-7.0, 60.0), 1e-9)

  // After the 2 s start, "main" has turned a quarter to the left, and "a" a half to the right.
  expect is_near(ride.at(2000).cars[0].position, vec2(0.0, 70.0), 1e-9)
}

test "every car ends on a platform, at rest and facing the right way" (sketch: Sketch) {
  ride = sketch.build()
  (start, end) = (ride.at(0), ride.at(ride.schedule.end_ms))
  returns_home = ride.schedule.drives.all(drive => drive.run.loading_positions == 1)
  for index, car in end.cars {
    expect car.velocity.length() == 0.0 and car.acceleration.length() == 0.0
    platforms = if returns_home { start.cars[index..index + 1] } else { start.cars[..] }
    expect platforms.any(
      platform => is_near(platform.position, car.position, 1e-6)
        and is_near(motion.heading(platform.turning.angle), motion.heading(car.turning.angle), 1e-9)
    )
  }
}

// This would catch a jump where braking begins, which is how a wrong landing would show.
test "each wheel's angle and speed add up, and it brakes within its limit" (sketch: Sketch) {
  plan = sketch.build().schedule
  step = 0.01
  for drive in plan.drives {
    limit = F64(drive.run.braking_limit) * tau / 60.0
    var before = motion.Turning {}
    for tick in 0..=plan.end_ms / 10 + 1 {
      now = motion.turning(drive, plan.end_ms, F64(tick) * step)
      expect (now.angle - before.angle).is_near((now.speed + before.speed) / 2.0 * step, 1e-5)
      expect before.speed.abs() - now.speed.abs() <= limit * step + 1e-12
      before = now
    }
  }
}

test "a seat's velocity and acceleration are those of its path" (sketch: Sketch, moment: u16) {
  ride = sketch.build()
  time = motion.seconds(probes.scatter(moment, ride.schedule.end_ms))
  for seat in ride.seats {
    before = ride.at_seconds(time - 1e-6).seat(seat)
    now = ride.at_seconds(time).seat(seat)
    after = ride.at_seconds(time + 1e-6).seat(seat)
    expect is_near((after.position - before.position).scale(5e5), now.velocity, 0.01)
    expect is_near((after.velocity - before.velocity).scale(5e5), now.acceleration, 0.05)
  }
}

// A place and a direction on the ground, for the plain model below.
data Pose { x: F64, y: F64, degrees: F64 }

fn Pose.turned(self, degrees: F64) -> Pose { Pose { ..self, degrees: @degrees + degrees } }

fn Pose.forward(self, mm: F64) -> Pose {
  radians = @degrees.to_radians()
  Pose { ..self, x: @x + mm * radians.cos(), y: @y + mm * radians.sin() }
}

// Where a wheel's seats are at a time before the slowdown, straight from the ride file.
fn plain_seats(wheel: Wheel, base: Pose, start_s: F64, time: F64) -> List<Pose> {
  running = max(time - F64(wheel.wait_s), 0.0)
  eased = min(running / start_s, 1.0)
  full_speed_s = start_s * (eased.powi(3) - eased.powi(4) / 2.0) + max(running - start_s, 0.0)
  hub = base.turned(F64(wheel.angle_deg) + 6.0 * wheel.rpm.rpm() * full_speed_s)

  var seats = List<Pose>()
  count = wheel.repeat * wheel.arms.size
  for number in 0..count {
    arm = wheel.arms[number % wheel.arms.size]
    end = hub.turned(360.0 * F64(number) / F64(count)).forward(F64(arm.length_mm))
    if arm.wheel is some(carried) { seats.append(plain_seats(carried, end, start_s, time)) }
    if arm.car is some(car) {
      for seat in car.seats {
        place = end.forward(F64(seat.out_mm)).turned(90.0).forward(F64(seat.left_mm))
        seats.push(place.turned(F64(seat.facing_deg) - 90.0))
      }
    }
  }

  seats
}

fn expect_plain_seats(ride: Ride, ms: Int) {
  origin = Pose { x: 0.0, y: 0.0, degrees: 0.0 }
  poses = plain_seats(ride.design.wheel, origin, F64(ride.design.program.start_s), F64(ms) / 1000.0)
  expect poses.size == ride.seats.size
  snapshot = ride.at(ms)
  for index, pose in poses {
    body = snapshot.seat(ride.seats[index])
    expect is_near(body.position, vec2(pose.x, pose.y), 1e-6)
    expect body.turning.angle.to_degrees().is_near(pose.degrees, 1e-6)
  }
}

test "seats start and cruise as a plain reading of the file says" (sketch: Sketch, moment: u16) {
  ride = sketch.build()
  expect_plain_seats(ride, probes.scatter(moment, ride.schedule.slowdown_from_ms))
}

test "so do the seats of unlike wheels that are side by side" {
  for ride in [sketches.with_program(mixed), sketches.crowded()] {
    for ms in 0..=ride.schedule.slowdown_from_ms by 250 { expect_plain_seats(ride, ms) }
  }
}
