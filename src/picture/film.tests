import ../probes
import ../sketches { Abrupt, Sketch }

// A viewer draws straight lines between frames, so these would otherwise cut corners.
test "no car turns more than 6 degrees between frames, unless they're 10 ms apart" (
  sketch: Sketch,
) {
  ride = sketch.build()
  if ride.cars.size > 30 { return }
  shot = shoot(ride)
  expect 10 <= shot.timeline.frame_ms <= 50
  expect 0 <= shot.timeline.duration_ms() - ride.schedule.end_ms - 2000 < shot.timeline.frame_ms
  if shot.timeline.frame_ms == 10 { return }
  for frame in 1..shot.frames.size {
    for index, car in shot.frames[frame].cars {
      turned = car.turning.angle - shot.frames[frame - 1].cars[index].turning.angle
      expect turned.abs().to_degrees() <= 6.000001
    }
  }
}

test "a start that takes a twentieth of a second shows its jolt" {
  wheel = `
    "wheel": { "name": "main", "rpm": 6, "braking_limit": 2,
      "arms": [{ "length_mm": 100, "car": { "name": "Car", "radius_mm": 10 } }] }
    `

  // The start peaks at 0.192 g, and the cruise has 0.004 g.
  ride = sketches.with_ramps(sketches.with_program(wheel), start_ms: 50, braking_limit: 2)
  expect shoot(ride).strongest_g().is_near(0.192, 0.01)
}

test "no force is 10% above the strongest that's drawn, unless frames are 10 ms apart" (
  abrupt: Abrupt,
) {
  ride = abrupt.build()
  if ride.cars.size > 12 or frame_length_ms(ride) == 10 { return }
  drawn_g = shoot(ride).strongest_g()
  for time in probes.times(ride) {
    snapshot = ride.at_seconds(time)
    for seat in ride.seats {
      expect forces.felt(ride, snapshot.seat(seat)).length() <= 1.1 * drawn_g + 1e-9
    }
  }
}
