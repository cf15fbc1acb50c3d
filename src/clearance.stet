// Samples the ride, and finds how close each checked pair comes. Gaps are in whole micrometers.
import ./blind_spot { BlindSpot }
import ./part { Part, Shape, gap_between, is_checked }
import ./ride { Ride }
import ./sampling { SampleMs }

// From the mildest to the worst.
pub type Verdict = clear | near_miss | clash

// A run of samples in which two parts clash, or else nearly do, and their least gap in it.
pub data Spell { from_ms: Int, to_ms: Int, gap: Int }

// The least gap between two parts over the whole ride, and when it's first reached.
pub data Approach { first: Int, second: Int, gap: Int, at_ms: Int, spells: List<Spell> = [] }

pub data Survey {
  approaches: List<Approach>,  // One for each pair that's checked, tightest first.
  step_ms: SampleMs,
  clearance: Int,
}

// Parts that just touch count as clashing.
pub fn verdict(gap: Int, clearance: Int) -> Verdict {
  if gap <= 0 { :clash } else if gap < clearance { :near_miss } else { :clear }
}

pub fn survey(ride: Ride, step_ms: SampleMs) -> Survey {
  claim result.step_ms == step_ms

  // No checked pair is left out, and none is closer at any sample than the survey says.
  claim covers_checked_pairs(result.approaches, ride.parts)
  claim every approach in result.approaches, sample in 0..sampling.count(ride, step_ms) {
    approach.holds_at(ride, step_ms, sample)
  }

  // Whatever else the ride has, every two cars are among them.
  claim every second in 0..ride.cars.size, first in 0..second {
    any approach in result.approaches { approach.first == first and approach.second == second }
  }

  // No clash or other approach is made up.
  claim every approach in result.approaches {
    approach.is_founded(ride, step_ms, sampling.count(ride, step_ms))
  }

  clearance = ride.design.clearance_mm.units
  var approaches = checked_pairs(ride.parts)
  for sample in 0..sampling.count(ride, step_ms) {
    invariant every approach in approaches, done in 0..sample {
      approach.holds_at(ride, step_ms, done)
    }

    invariant every approach in approaches { approach.is_founded(ride, step_ms, sample) }

    shapes = shapes_at(ride, step_ms, sample)
    record(edit approaches, shapes, sampling.time_ms(ride, step_ms, sample), step_ms, clearance)
  }

  approaches.sort_by_int(approach => approach.gap)
  Survey { approaches, step_ms, clearance }
}

spec fn is_checked_pair(parts: [Part], first: Int, second: Int) -> Bool {
  0 <= first < second < parts.size and is_checked(parts[first], parts[second])
}

// Whether two parts are checked, and their gap is at most `margin` at that sample. With a margin of
// 0, they touch.
pub spec fn are_within(
  ride: Ride,
  step_ms: SampleMs,
  sample: Int,
  first: Int,
  second: Int,
  margin: Int,
) -> Bool {
  if shapes_at(ride, step_ms, sample) returns shapes {
    if is_checked_pair(ride.parts, first, second) and second < shapes.size {
      if gap_between(shapes[first], shapes[second]) returns gap { return gap <= margin }
    }
  }

  false
}

// The two parts are no closer than this approach's gap at that sample.
spec fn Approach.holds_at(self, ride: Ride, step_ms: SampleMs, sample: Int) -> Bool {
  if shapes_at(ride, step_ms, sample) returns shapes {
    if 0 <= @first < shapes.size and 0 <= @second < shapes.size {
      if gap_between(shapes[@first], shapes[@second]) returns gap { return @gap <= gap }
    }
  }

  true
}

// It's about a checked pair, which comes this close in one of the first samples, if any.
spec fn Approach.is_founded(self, ride: Ride, step_ms: SampleMs, samples: Int) -> Bool {
  is_checked_pair(ride.parts, @first, @second)
    and (@gap == Int.max_value() and samples == 0
      or any sample in 0..samples { are_within(ride, step_ms, sample, @first, @second, @gap) })
}

spec fn covers_checked_pairs(approaches: [Approach], parts: [Part]) -> Bool {
  every second in 0..parts.size, first in 0..second {
    if is_checked(parts[first], parts[second]) {
      any approach in approaches { approach.first == first and approach.second == second }
    }
  }
}

fn checked_pairs(parts: [Part]) -> List<Approach> {
  claim covers_checked_pairs(result, parts)
  claim every approach in result {
    is_checked_pair(parts, approach.first, approach.second) and approach.gap == Int.max_value()
  }

  var approaches = List<Approach>()
  for second in 0..parts.size {
    for first in 0..second {
      invariant every done in 0..first {
        if is_checked(parts[done], parts[second]) {
          any approach in approaches { approach.first == done and approach.second == second }
        }
      }

      if is_checked(parts[first], parts[second]) {
        approaches.push(Approach { first, second, gap: Int.max_value(), at_ms: 0 })
      }
    }
  }

  approaches
}

fn record(edit approaches: List<Approach>, shapes: [Shape], ms: Int, step_ms: Int, clearance: Int) {
  claim approaches.size == (old approaches).size
  claim every at, before in old approaches {
    approaches[at].first == before.first
      and approaches[at].second == before.second
      and approaches[at].gap
        == min(before.gap, gap_between(shapes[before.first], shapes[before.second]))
  }

  claim every approach in approaches {
    gap_between(shapes[approach.first], shapes[approach.second]) returns _
  }

  for edit approach in approaches {
    gap = gap_between(shapes[approach.first], shapes[approach.second])
    if gap < approach.gap { (approach.gap, approach.at_ms) = (gap, ms) }
    if verdict(gap, clearance) is not :clear {
      extend_spells(edit approach.spells, ms, gap, step_ms, clearance)
    }
  }
}

fn shapes_at(ride: Ride, step_ms: SampleMs, sample: Int) -> List<Shape> {
  claim result.size == ride.parts.size

  // Each shape is its own part's, at the sample's time.
  claim every at, part in ride.parts {
    identical(result[at], ride.at(sampling.time_ms(ride, step_ms, sample)).shape(part))
  }

  snapshot = ride.at(sampling.time_ms(ride, step_ms, sample))
  ride.parts.map(part => snapshot.shape(part))
}

fn extend_spells(edit spells: List<Spell>, ms: Int, gap: Int, step_ms: Int, clearance: Int) {
  if edit spells.last() is some(spell)
      and ms - spell.to_ms <= step_ms
      and verdict(spell.gap, clearance) == verdict(gap, clearance) {
    (spell.to_ms, spell.gap) = (ms, min(spell.gap, gap))
  } else {
    spells.push(Spell { from_ms: ms, to_ms: ms, gap })
  }
}

// The approaches that have this verdict, tightest first.
pub fn Survey.having(self, wanted: Verdict) -> List<Approach> {
  // Two parts that touch are always among the clashes, whatever clearance was asked for.
  claim if wanted == :clash {
    every approach in @approaches { result.has(approach) == (approach.gap <= 0) }
  }

  @approaches.filter(approach => verdict(approach.gap, @clearance) == wanted)
}

pub fn Survey.verdict_on(self, spell: Spell) -> Verdict { verdict(spell.gap, @clearance) }

// How many times two parts come too close. Spells with no clear sample between them count as one.
pub fn Survey.meetings(self, approach: Approach) -> Int {
  var count = 0
  for at, spell in approach.spells {
    if at == 0 or spell.from_ms - approach.spells[at - 1].to_ms > @step_ms { count += 1 }
  }

  count
}

pub fn Survey.blind_spot(self, ride: Ride) -> BlindSpot { BlindSpot(ride, @step_ms) }

// Whether two parts that never touch at a sample might touch between two.
pub fn Survey.could_hide_clash(self, ride: Ride) -> Bool {
  claim result
    == any approach in @approaches { 0 < approach.gap <= @blind_spot(ride).widest_unsafe_gap() }

  unsafe_gap = @blind_spot(ride).widest_unsafe_gap()
  @approaches.any(approach => 0 < approach.gap <= unsafe_gap)
}

// Whether two parts that are clear at every sample might have a near miss between two.
pub fn Survey.could_hide_near_miss(self, ride: Ride) -> Bool {
  safe_margin = @blind_spot(ride).least_safe_margin()
  @approaches.any(approach => {
    verdict(approach.gap, @clearance) is :clear and approach.gap - safe_margin < @clearance
  })
}
