// When the cruising pattern repeats, in exact fractions of any size.
import big { Nat }
import ./speed { Speed }

pub data Fraction { top: Nat, bottom: Nat }

pub Fraction is Shown {
  fn text(self) -> Text {
    if @is_whole() { "{@top}" } else { "{@top}/{@bottom}" }
  }
}

pub fn Fraction.is_whole(self) -> Bool { @bottom == Nat.from_u64(1) }

// Returns none if it's too large for a float.
pub fn Fraction.to_float(self) -> F64? { @top.to_integer().divide_to_float(@bottom.to_integer()) }

// The seconds after which every wheel has first made a whole number of turns, in lowest terms.
// Returns none if no wheel turns.
pub fn repeat_time(speeds: [Speed]) -> Fraction? {
  // The pattern's frequency is the greatest common divisor of the wheels' own.
  var frequency = Fraction { top: Nat.zero(), bottom: Nat.from_u64(1) }
  for speed in speeds {
    frequency = common_divisor(frequency, turns_per_second(speed))
  }

  if frequency.top.is_zero() { return none }
  Fraction { top: frequency.bottom, bottom: frequency.top }
}

// How many turns a wheel makes in this many seconds.
pub fn turns_in(seconds: Fraction, speed: Speed) -> Fraction {
  rate = turns_per_second(speed)
  in_lowest_terms(rate.top.mul(seconds.top), rate.bottom.mul(seconds.bottom))
}

fn turns_per_second(speed: Speed) -> Fraction {
  Fraction { top: Nat.from_u64(u64(speed.turns)), bottom: Nat.from_u64(u64(60 * speed.minutes)) }
}

fn common_divisor(x: Fraction, y: Fraction) -> Fraction {
  in_lowest_terms(gcd(x.top.mul(y.bottom), y.top.mul(x.bottom)), x.bottom.mul(y.bottom))
}

fn in_lowest_terms(top: Nat, bottom: Nat) -> Fraction {
  divisor = gcd(top, bottom)
  Fraction { top: quotient(top, divisor), bottom: quotient(bottom, divisor) }
}

fn quotient(number: Nat, divisor: Nat) -> Nat {
  division = number.div_rem(divisor) else panic("a fraction's bottom is never zero")
  division.quotient
}

// Nat has a gcd of its own, but proofs know nothing about its result.
fn gcd(first: Nat, second: Nat) -> Nat {
  var larger = first, smaller = second
  while larger.div_rem(smaller) is some(division) {
    larger = replace(edit smaller, division.remainder)
  }

  larger
}
