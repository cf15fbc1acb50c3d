import ./sketches { Sketch }

fn is_near(a: Point, b: Point, tolerance: F64) -> Bool { (a - b).length() <= tolerance }

const mixed = `
  "wheel": { "name": "main", "rpm": 15, "braking_limit": 50, "repeat": 2, "arms": [
    { "length_mm": 100, "wheel": { "name": "a", "rpm": -30, "braking_limit": 50, "arms": [
      { "length_mm": 10, "wheel": { "name": "b", "rpm": 0, "braking_limit": 50, "arms": [
        { "length_mm": 20,
          "car": { "name": "Oak", "radius_mm": 5, "seats": [{}, { "left_mm": 2 }] } }
      ] } }
    ] } },
    { "length_mm": 60, "wheel": {
      "name": "c", "rpm": 5, "braking_limit": 50, "angle_deg": 90,
      "arms": [{ "length_mm": 7, "car": { "name": "Elm", "radius_mm": 5 } }]
    } }
  ] }
  `

test "cars are named by their arms, and each hub has its own wheel's drive" {
  ride = sketches.with_program(mixed)
  expect ride.cars.map(car => car.name) == ["Oak 1.1.1", "Elm 2.1", "Oak 3.1.1", "Elm 4.1"]
  expect ride.seats[..3].map(seat => seat.name)
    == ["Oak 1.1.1 seat 1", "Oak 1.1.1 seat 2", "Elm 2.1"]
  expect ride.hubs.map(hub => ride.schedule.drives[hub.drive].name).join(" ") == "main a b c a b c"
}

test "positions that were worked out by hand" {
  ride = sketches.with_program(mixed)
  expect is_near(ride.at(0).seat(ride.seats[1]).position, vec2(130.0, 2.0), 1e-9)
  expect is_near(ride.at(0).cars[1].position, vec2(-7.0, 60.0), 1e-9)

  // After the 2 s start, "main" has turned a quarter to the left, and "a" a half to the right.
  expect is_near(ride.at(2000).cars[0].position, vec2(0.0, 70.0), 1e-9)
}

test "every car ends on a platform, at rest and facing the right way" (sketch: Sketch) {
  ride = sketch.build()
  (start, end) = (ride.at(0), ride.at(ride.schedule.end_ms))
  returns_home = ride.schedule.drives.all(drive => drive.run.loading_positions == 1)
  for index, car in end.cars {
    expect car.velocity.length() == 0.0 and car.acceleration.length() == 0.0
    platforms = if returns_home { start.cars[index..index + 1] } else { start.cars[..] }
    expect platforms.any(
      platform => is_near(platform.position, car.position, 1e-6)
        and is_near(motion.heading(platform.turning.angle), motion.heading(car.turning.angle), 1e-9)
    )
  }
}

// This would catch a jump where braking begins, which is how a wrong landing would show.
test "each wheel's angle and speed add up, and it brakes within its limit" (sketch: Sketch) {
  plan = sketch.build().schedule
  step = 0.01
  for drive in plan.drives {
    limit = F64(drive.run.braking_limit) * tau / 60.0
    var before = motion.Turning {}
    for tick in 0..=plan.end_ms / 10 + 1 {
      now = motion.turning(drive, plan.end_ms, F64(tick) * step)
      expect (now.angle - before.angle).is_near((now.speed + before.speed) / 2.0 * step, 1e-5)
      expect before.speed.abs() - now.speed.abs() <= limit * step + 1e-12
      before = now
    }
  }
}

test "a seat's velocity and acceleration are those of its path" (sketch: Sketch, moment: u16) {
  ride = sketch.build()
  time = motion.seconds(Int(moment) * 7919 % ride.schedule.end_ms)
  for seat in ride.seats {
    before = ride.at_seconds(time - 1e-6).seat(seat)
    now = ride.at_seconds(time).seat(seat)
    after = ride.at_seconds(time + 1e-6).seat(seat)
    expect is_near((after.position - before.position).scale(5e5), now.velocity, 0.01)
    expect is_near((after.velocity - before.velocity).scale(5e5), now.acceleration, 0.05)
  }
}
