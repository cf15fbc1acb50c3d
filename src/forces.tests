import math { pi }
import ./probes
import ./sketches { Abrupt }

// Two riders 100 mm out at 30 rpm, on a 1:10 model. The first faces out, and the second forward.
const roundabout = `
  "scale": 10,
  "wheel": { "name": "main", "rpm": 30, "braking_limit": 10, "arms": [
    { "length_mm": 100,
      "car": { "name": "Car", "radius_mm": 20, "seats": [{}, { "facing_deg": 90 }] } }
  ] }
  `

const outward_g = pi * pi / 9.80665  // ω²r, at π radians a second and a full-size radius of 1 m.

fn on_rider(seat: Int, ms: Int) -> Point {
  ride = sketches.with_program(roundabout)
  felt_by_rider(ride, ride.at(ms).seat(ride.seats[seat]))
}

test "a cruising rider is thrown outward" {
  expect on_rider(0, 5300).x.is_near(outward_g, 1e-9) and on_rider(0, 5300).y.is_near(0.0, 1e-9)
  expect on_rider(1, 5300).y.is_near(-outward_g, 1e-9) and on_rider(1, 5300).x.is_near(0.0, 1e-9)
}

test "a rider is thrown back by the start, and forward by the brakes" {
  end_ms = sketches.with_program(roundabout).schedule.end_ms
  expect on_rider(1, 1000).x.is_near(-1.5 * pi / 2.0 / 9.80665, 1e-9)
  expect on_rider(1, end_ms - 1000).x > 0.0
  expect on_rider(1, end_ms).length() == 0.0
}

test "the peak is the cruise's, and is reached as the start ends" {
  expect peaks(sketches.with_program(roundabout), 100) is [peak, _]
    and peak.g.is_near(outward_g, 1e-6)
    and peak.at_ms == 2000
    and peak.top_speed.is_near(100.0 * pi, 1e-9)
}

test "each seat's peak is the strongest that its own path shows" {
  ride = sketches.crowded()
  found = peaks(ride, 100)
  expect found.size == ride.seats.size
  for index, seat in ride.seats {
    peak = found[index]
    expect probes.force_from_path(ride, seat, peak.at_ms).length().is_near(peak.g, 1e-5)

    var top_speed = 0.0
    for ms in 0..=ride.schedule.end_ms by 10 {
      expect probes.force_from_path(ride, seat, ms).length() <= peak.g + 1e-5
      step = ride.at(ms + 1).seat(seat).position - ride.at(ms - 1).seat(seat).position
      top_speed = max(top_speed, step.length() * 500.0)
    }

    expect peak.top_speed.is_near(top_speed, 0.001)
  }
}

test "a jolt that falls between two samples is still the peak" {
  // With no real limit, this wheel stops in 2/7 ms.
  wheel = `
    "wheel": { "name": "main", "rpm": 7, "braking_limit": 1000000,
      "arms": [{ "length_mm": 100, "car": { "name": "Car", "radius_mm": 10 } }] }
    `
  braking_g = 1.5 * (7.0 * pi / 30.0) / (0.002 / 7.0) * 100.0 / 9806.65
  expect peaks(sketches.with_program(wheel), 2)[0].g.is_near(braking_g, 0.001)
}

test "no seat passes its peaks by 1%, whatever the ramps and the step" (
  abrupt: Abrupt,
  step_ms: SampleMs,
) {
  ride = abrupt.build()
  if ride.cars.size > 12 { return }
  found = peaks(ride, step_ms)
  for time in probes.times(ride) {
    snapshot = ride.at_seconds(time)
    for index, seat in ride.seats {
      expect felt(ride, snapshot.seat(seat)).length() <= 1.01 * found[index].g + 1e-6
      expect snapshot.seat(seat).velocity.length() <= 1.01 * found[index].top_speed + 1e-6
    }
  }
}
