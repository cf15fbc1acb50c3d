// When the cruising pattern repeats, in exact fractions of any size.
part proofs/repeat

import big { Nat }
import ./speed { Speed }

pub data Fraction { top: Nat, bottom: Nat }

pub Fraction is Shown {
  fn text(self) -> Text {
    if @is_integer() { "{@top}" } else { "{@top}/{@bottom}" }
  }
}

pub fn Fraction.is_integer(self) -> Bool { @bottom == Nat.from_u64(1) }

// Returns none if it's too large for a float.
pub fn Fraction.to_float(self) -> F64? { @top.to_integer().divide_to_float(@bottom.to_integer()) }

// Whether top/bottom turns a second make a whole number of turns in a/b seconds.
pub spec fn is_whole(top: Int, bottom: Int, a: Int, b: Int) -> Bool {
  (top * a) % (bottom * b) == 0
}

spec fn Fraction.is_whole_after(self, a: Int, b: Int) -> Bool {
  is_whole(@top.value(), @bottom.value(), a, b)
}

pub spec fn are_all_back(speeds: [Speed], a: Int, b: Int) -> Bool {
  every speed in speeds { is_whole(speed.turns, 60 * speed.minutes, a, b) }
}

// The seconds after which every wheel has first made a whole number of turns, in lowest terms.
// Returns none if no wheel turns.
pub fn repeat_time(speeds: [Speed]) -> Fraction? {
  claim (result is none) == speeds.all(speed => speed.turns == 0)

  // The wheels are all back after a/b seconds just when that's a multiple of the repeat time.
  claim if result is some(time) {
    time.top.value() > 0 and time.bottom.value() > 0 and every a: Int, b: Int {
      if a > 0 and b > 0 {
        are_all_back(speeds, a, b) == is_whole(time.bottom.value(), time.top.value(), a, b)
      }
    }
  }

  // The pattern's frequency is the greatest common divisor of the wheels' own.
  var frequency = Fraction { top: Nat.from_u64(0), bottom: Nat.from_u64(1) }
  for at, speed in speeds {
    // The frequency so far stands for all the wheels so far.
    invariant every a: Int, b: Int {
      if a > 0 and b > 0 {
        are_all_back(speeds[..at], a, b) == frequency.is_whole_after(a, b)
      }
    }

    frequency = common_divisor(frequency, turns_per_second(speed))
  }

  if frequency.top.is_zero() { return none }
  Fraction { top: frequency.bottom, bottom: frequency.top }
}

// How many turns a wheel makes in this many seconds.
pub fn turns_in(seconds: Fraction, speed: Speed) -> Fraction {
  require not seconds.bottom.is_zero()

  rate = turns_per_second(speed)
  in_lowest_terms(rate.top.mul(seconds.top), rate.bottom.mul(seconds.bottom))
}

fn turns_per_second(speed: Speed) -> Fraction {
  claim result.top.value() == speed.turns and result.bottom.value() == 60 * speed.minutes

  Fraction { top: Nat.from_u64(u64(speed.turns)), bottom: Nat.from_u64(u64(60 * speed.minutes)) }
}

fn common_divisor(x: Fraction, y: Fraction) -> Fraction {
  proved require x.bottom.value() > 0, y.bottom.value() > 0
  claim result.bottom.value() > 0
  claim (result.top.value() == 0) == (x.top.value() == 0 and y.top.value() == 0)
  claim every a: Int, b: Int {
    if a > 0 and b > 0 {
      result.is_whole_after(a, b) == (x.is_whole_after(a, b) and y.is_whole_after(a, b))
    }
  }

  (x_top, y_top, bottom) = (x.top.mul(y.bottom), y.top.mul(x.bottom), x.bottom.mul(y.bottom))
  top = gcd(x_top, y_top)
  proof if x_top.value() > 0 or y_top.value() > 0 {
    euclid_divides_both(x_top.value(), y_top.value())
  }

  prove every a: Int, b: Int {
    if a > 0 and b > 0 {
      is_whole(top.value(), bottom.value(), a, b)
        == (x.is_whole_after(a, b) and y.is_whole_after(a, b))
    }
  } by {
    euclid_keeps_divisors(x_top.value(), y_top.value(), a, bottom.value() * b)
    cancelling(x.top.value(), x.bottom.value(), y.bottom.value(), a, b)
    cancelling(y.top.value(), y.bottom.value(), x.bottom.value(), a, b)
  }

  in_lowest_terms(top, bottom)
}

fn in_lowest_terms(top: Nat, bottom: Nat) -> Fraction {
  proved require bottom.value() > 0
  claim result.bottom.value() > 0 and (result.top.value() == 0) == (top.value() == 0)
  claim every a: Int, b: Int {
    if a > 0 and b > 0 {
      result.is_whole_after(a, b) == is_whole(top.value(), bottom.value(), a, b)
    }
  }

  divisor = gcd(top, bottom)
  proof euclid_divides_both(top.value(), bottom.value())
  reduced = Fraction { top: quotient(top, divisor), bottom: quotient(bottom, divisor) }
  prove every a: Int, b: Int {
    if a > 0 and b > 0 {
      reduced.is_whole_after(a, b) == is_whole(top.value(), bottom.value(), a, b)
    }
  } by {
    cancelling(reduced.top.value(), reduced.bottom.value(), divisor.value(), a, b)
  }

  reduced
}

fn quotient(number: Nat, divisor: Nat) -> Nat {
  division = number.div_rem(divisor) else panic("a fraction's bottom is never zero")
  division.quotient
}

// Nat has a gcd of its own, but proofs know nothing about its result.
fn gcd(first: Nat, second: Nat) -> Nat {
  claim result.value() == euclid(first.value(), second.value())

  var larger = first, smaller = second
  while larger.div_rem(smaller) is some(division) {
    larger = replace(edit smaller, division.remainder)
  }

  larger
}
