// Samples the ride, and finds how close each pair of cars comes. Gaps are in whole micrometers.
import ./motion { Point }
import ./ride { Ride, SampleMs }

pub type Verdict = clear | near_miss | clash

// A run of samples in which two cars aren't clear of each other, and their least gap in it.
pub data Spell { from_ms: Int, to_ms: Int, gap: Int }

// The least gap between two cars over the whole ride, and when it's first reached.
pub data Approach { first: Int, second: Int, gap: Int, at_ms: Int, spells: List<Spell> = [] }

pub data Survey {
  approaches: List<Approach>,  // One for each pair of cars, tightest first.
  step_ms: SampleMs,
  clearance: Int,
}

// Cars that just touch count as clashing.
pub fn verdict(gap: Int, clearance: Int) -> Verdict {
  if gap <= 0 { :clash } else if gap < clearance { :near_miss } else { :clear }
}

pub fn survey(ride: Ride, step_ms: SampleMs) -> Survey {
  clearance = ride.design.clearance_mm.units
  var approaches = List<Approach>()
  for second in 0..ride.cars.size {
    for first in 0..second {
      approaches.push(Approach { first, second, gap: Int.max_value(), at_ms: 0 })
    }
  }

  for sample in 0..ride.sample_count(step_ms) {
    ms = ride.sample_ms(sample, step_ms)
    discs = discs_at(ride, ms)
    for edit approach in approaches {
      gap = gap_between(discs[approach.first], discs[approach.second])
      if gap < approach.gap { (approach.gap, approach.at_ms) = (gap, ms) }
      if verdict(gap, clearance) is not :clear {
        extend_spells(edit approach.spells, ms, gap, step_ms)
      }
    }
  }

  approaches.sort_by_int(approach => approach.gap)
  Survey { approaches, step_ms, clearance }
}

data Disc { center: Point, radius: Int }

fn discs_at(ride: Ride, ms: Int) -> List<Disc> {
  bodies = ride.at(ms).cars
  List.filled_by(bodies.size, car => Disc {
    center: bodies[car].position,
    radius: ride.cars[car].radius.units,
  })
}

// Rounding keeps two cars that are a fixed distance apart from flickering between verdicts.
fn gap_between(a: Disc, b: Disc) -> Int {
  distance = ((a.center - b.center).length() * 1000.0).round().to_int() else panic("arms are short")
  distance - a.radius - b.radius
}

fn extend_spells(edit spells: List<Spell>, ms: Int, gap: Int, step_ms: Int) {
  if edit spells.last() is some(spell) and ms - spell.to_ms <= step_ms {
    (spell.to_ms, spell.gap) = (ms, min(spell.gap, gap))
  } else {
    spells.push(Spell { from_ms: ms, to_ms: ms, gap })
  }
}

// The approaches that have this verdict, tightest first.
pub fn Survey.having(self, wanted: Verdict) -> List<Approach> {
  @approaches.filter(approach => verdict(approach.gap, @clearance) == wanted)
}

// The most that a gap can shrink between samples, in millimeters. The nearest sample is at most
// half a step away, and two cars close at no more than twice the top speed.
pub fn blind_spot_mm(ride: Ride, step_ms: Int) -> F64 {
  ride.speed_bound() * motion.seconds(step_ms)
}
