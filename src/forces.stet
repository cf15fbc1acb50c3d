// The sideways force that riders feel, as a share of their weight. Gravity itself is left out.
import ./bounds
import ./motion { Body, Point }
import ./ride { Ride }
import ./sampling { SampleMs }

const gravity_mm = 9806.65

const degrees_per_sample = 2.0
const samples_per_stage = 32

// The strongest force on a seat, when that's first reached, and the seat's top speed on the model.
pub data Peak { g: F64 = 0.0, at_ms: Int = 0, top_speed: F64 = 0.0 }

// A peak has six decimal places, and rounding alone doesn't put it above another force.
pub fn Peak.is_above(self, g: F64) -> Bool { @g - 0.0000005 > g }

// The way that a rider is thrown, in the ground's axes. It's opposite to the seat's acceleration.
// A larger ride at the same rpm accelerates more, in proportion to its size.
pub fn felt(ride: Ride, seat: Body) -> Point {
  seat.acceleration.scale(-F64(ride.design.scale) / gravity_mm)
}

// The same force in the rider's own axes: x is forward, and y is to the left.
pub fn felt_by_rider(ride: Ride, seat: Body) -> Point {
  felt(ride, seat).rotate(motion.heading(-seat.turning.angle))
}

// Visits samples that are at most a step apart, and closer wherever a peak could hide between two.
// They don't come in order.
fn each_sample(ride: Ride, step_ms: SampleMs, visit: fn(F64)) {
  fine_ms = bounds.ms_to_turn(ride, degrees_per_sample).to_int_clamped(1, step_ms)
  for sample in 0..sampling.count(ride, fine_ms) {
    visit(motion.seconds(sampling.time_ms(ride, fine_ms, sample)))
  }

  // A new stage begins whenever a ramp begins or ends. One may be far shorter than a millisecond.
  ramps = motion.ramps(ride.schedule)
  changes = (ramps.map(ramp => ramp.from) + ramps.map(ramp => ramp.to)).sorted_by(time => time)
  for at in 1..changes.size {
    (from, to) = (changes[at - 1], changes[at])
    if from == to { continue }
    for sample in 1..=samples_per_stage {
      visit(from + (to - from) * F64(sample) / F64(samples_per_stage))
    }
  }
}

// One for each seat.
pub fn peaks(ride: Ride, step_ms: SampleMs) -> List<Peak> {
  var found = List.filled(ride.seats.size, Peak {})
  each_sample(ride, step_ms, time => {
    ms = (time * 1000.0).round().to_int() else panic("a ride lasts a few days at most")
    snapshot = ride.at_seconds(time)
    for index, seat in ride.seats {
      body = snapshot.seat(seat)
      edit peak = found[index]

      // Without rounding, noise would pick among the equal peaks of a cruise.
      g = felt(ride, body).length().round_to(6)
      if g > peak.g or (g == peak.g and ms < peak.at_ms) { (peak.g, peak.at_ms) = (g, ms) }
      peak.top_speed = max(peak.top_speed, body.velocity.length())
    }
  })

  found
}
