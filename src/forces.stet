// The sideways force that riders feel, as a share of their weight. Gravity itself is left out.
import ./motion { Body, Point }
import ./ride { Ride, SampleMs }

const gravity_mm = 9806.65

// The strongest force on a seat, when that's first reached, and the seat's top speed on the model.
pub data Peak { g: F64 = 0.0, at_ms: Int = 0, top_speed: F64 = 0.0 }

// The way that a rider is thrown, in the ground's axes. It's opposite to the seat's acceleration.
// A larger ride at the same rpm accelerates more, in proportion to its size.
pub fn felt(ride: Ride, seat: Body) -> Point {
  seat.acceleration.scale(-F64(ride.design.scale) / gravity_mm)
}

// The same force in the rider's own axes: x is forward, and y is to the left.
pub fn felt_by_rider(ride: Ride, seat: Body) -> Point {
  felt(ride, seat).rotate(motion.heading(-seat.turning.angle))
}

// One for each seat.
pub fn peaks(ride: Ride, step_ms: SampleMs) -> List<Peak> {
  var found = List.filled(ride.seats.size, Peak {})
  for sample in 0..ride.sample_count(step_ms) {
    ms = ride.sample_ms(sample, step_ms)
    snapshot = ride.at(ms)
    for index, seat in ride.seats {
      body = snapshot.seat(seat)
      edit peak = found[index]

      // Without rounding, noise would pick among the equal peaks of a cruise.
      g = felt(ride, body).length().round_to(6)
      if g > peak.g { (peak.g, peak.at_ms) = (g, ms) }
      peak.top_speed = max(peak.top_speed, body.velocity.length())
    }
  }

  found
}
