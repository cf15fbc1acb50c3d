// When a ride is sampled. Samples are a step apart, and include both its start and its end.
import ./ride { Ride }

pub type SampleMs = Int where it >= 1

pub fn count(ride: Ride, step_ms: SampleMs) -> Int { ride.schedule.end_ms.ceil_div(step_ms) + 1 }

pub fn time_ms(ride: Ride, step_ms: SampleMs, sample: Int) -> Int {
  min(sample * step_ms, ride.schedule.end_ms)
}

// However the ride's length and the step divide, sampling leaves out no part of the ride.
pub proof fn samples_span_the_ride(ride: Ride, step_ms: SampleMs) {
  claim count(ride, step_ms) >= 2 and time_ms(ride, step_ms, 0) == 0
  claim time_ms(ride, step_ms, count(ride, step_ms) - 1) == ride.schedule.end_ms
  claim every sample in 1..count(ride, step_ms) {
    0 < time_ms(ride, step_ms, sample) - time_ms(ride, step_ms, sample - 1) <= step_ms
  }
}
