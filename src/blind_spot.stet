// The most that a gap can shrink between samples, and what that could hide.
//
// Gaps are whole micrometers, and the blind spot isn't, so each question rounds it the way that
// keeps its answer exact. Take a blind spot of 628.3. It can close a gap of 628 but not one of 629,
// so for a clash it's rounded down. A near miss has to be below the clearance, and not just at it,
// so a pair needs 629 to spare, and there it's rounded up.
import ./bounds
import ./motion
import ./ride { Ride }

// It's a float because a huge step makes it too large for an Int.
pub data BlindSpot { micrometers: F64 }

// The nearest sample is at most half a step away, and two parts close at no more than twice the top
// speed.
pub fn BlindSpot.new(ride: Ride, step_ms: Int) -> BlindSpot {
  BlindSpot { micrometers: bounds.top_speed(ride) * motion.seconds(step_ms) * 1000.0 }
}

// The widest gap at a sample that could close before the next. A huge step can close any gap.
pub fn BlindSpot.widest_unsafe_gap(self) -> Int { @micrometers.floor().to_int_clamped(0) }

// The least that a gap needs beyond the clearance, to be sure of staying clear between samples.
pub fn BlindSpot.least_safe_margin(self) -> Int { @micrometers.ceil().to_int_clamped(0) }

// The report's figure is rounded up, so that it never understates the blind spot.
pub BlindSpot is Shown {
  fn text(self) -> Text { "{(@micrometers.ceil() / 1000.0).to_fixed(3)} mm" }
}
