// The parts of a ride that can run into each other: which pairs are checked, and how far apart two
// are. Widths and gaps are in whole micrometers.
import ./motion { Point }

// A ride's parts go in this order.
pub type Kind = car | post | fence

pub data Part {
  name: Text,
  kind: Kind,
  index: Int = 0,  // Its place among the ride's cars or posts.
  width: Int,      // A round part's is its diameter.
}

// `first` is the earlier part.
pub fn is_checked(first: Part, second: Part) -> Bool {
  match (first.kind, second.kind) {
    (:car, :car | :post | :fence) => true
    else => false
  }
}

// A part at one moment, seen from above.
pub data Shape { kind: Kind, center: Point, width: Int }

// `first` is the earlier part of a pair that's checked.
pub fn gap_between(first: Shape, second: Shape) -> Int {
  match second.kind {
    :fence => rounded_gap(-first.center.length(), first.width - second.width)
    else => rounded_gap((first.center - second.center).length(), first.width + second.width)
  }
}

// What's left of a distance without half of `widths`. Rounding keeps two parts that are a fixed
// distance apart from flickering between verdicts.
fn rounded_gap(distance_mm: F64, widths: Int) -> Int {
  distance = (distance_mm * 1000.0).round().to_int() else panic("arms are short")
  distance - widths / 2
}
