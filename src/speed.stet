// A wheel's speed, as an exact fraction.
import decimal

pub type Turns = Int where 0 <= it <= 1_000_000
pub type Minutes = Int where 1 <= it <= 1_000_000

// So many turns in so many minutes. Clockwise is as seen from above.
pub data Speed { turns: Turns, minutes: Minutes, is_clockwise: Bool = false }

pub Speed is Shown {
  fn text(self) -> Text {
    sign = if @is_clockwise { "-" } else { "" }
    if @minutes == 1 { "{sign}{@turns}" } else { "{sign}{@turns}/{@minutes}" }
  }
}

pub Speed is FromText {
  is_number = true
  misfit = "must be a number such as -7.5, or a fraction such as \"100/3\", with terms of at most a million"

  fn read(text: Str) -> Speed? {
    (top, some(bottom)) =
      text.cut('/') else return in_lowest_terms(try decimal.read(text, 6), 1_000_000)

    in_lowest_terms(try top.to_int(), try bottom.to_int())
  }
}

fn in_lowest_terms(turns: Int, minutes: Int) -> Speed? {
  if minutes <= 0 or turns == Int.min_value() { return none }
  divisor = turns.gcd(minutes)
  Speed {
    turns: try Turns.of(turns.abs() / divisor),
    minutes: try Minutes.of(minutes / divisor),
    is_clockwise: turns < 0,
  }
}

// 1 for counterclockwise, and -1 for clockwise.
pub fn Speed.direction(self) -> F64 {
  if @is_clockwise { -1.0 } else { 1.0 }
}

pub fn Speed.rpm(self) -> F64 { @direction() * F64(@turns) / F64(@minutes) }
