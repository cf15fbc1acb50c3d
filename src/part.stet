// The parts of a ride that can run into each other: which pairs are checked, and how far apart two
// are. Widths and gaps are in whole micrometers.
import ./motion { Point }

pub type Kind = | car

pub data Part {
  name: Text,
  kind: Kind,
  index: Int,  // Its place among the ride's cars.
  width: Int,  // A round part's is its diameter.
}

// A part at one moment, seen from above.
pub data Shape { kind: Kind, center: Point, width: Int }

// Rounding keeps two parts that are a fixed distance apart from flickering between verdicts.
pub fn gap_between(first: Shape, second: Shape) -> Int {
  micrometers((first.center - second.center).length()) - (first.width + second.width) / 2
}

fn micrometers(mm: F64) -> Int { (mm * 1000.0).round().to_int() else panic("arms are short") }
