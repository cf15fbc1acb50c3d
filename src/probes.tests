// When tests look at a ride, and how they measure what they see there.
import ./assembly { Seat }
import ./motion { Point }
import ./ride { Ride }

// Times in seconds, through the whole ride and through each wheel's start and braking.
pub fn times(model: Ride) -> List<F64> {
  end = F64(model.schedule.end_ms) / 1000.0
  var found = List.filled_by(211, at => end * F64(at) / 211.0)
  for drive in model.schedule.drives {
    for share in [0.13, 0.37, 0.5, 0.61, 0.89] {
      found.push((F64(drive.wait_ms) + share * F64(drive.run.start_ms)) / 1000.0)
      found.push(end - share * drive.stop.braking_seconds())
    }
  }

  found
}

// Picks from `0..limit` by a generated number. Those lean toward small values, which would all be
// at the start of a ride, so this spreads them out by a large prime.
pub fn scatter(drawn: u16, limit: Int) -> Int { Int(drawn) * 7919 % limit }

// A seat's force in g and in the ground's axes, found from its path alone.
pub fn force_from_path(model: Ride, seat: Seat, ms: Int) -> Point {
  [before, now, after] =
    [ms - 1, ms, ms + 1].map(at => model.at(at).seat(seat).position) else panic("there are three")
  (now.scale(2.0) - before - after).scale(1e6 * F64(model.design.scale) / 9806.65)
}

pub fn is_near(a: Point, b: Point, tolerance: F64) -> Bool { (a - b).length() <= tolerance }
