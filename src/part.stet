// The parts of a ride that can run into each other: which pairs are checked, and how far apart two
// are. Widths and gaps are in whole micrometers.
import ./motion { Point }

// A ride's parts go in this order.
pub type Kind = car | column | arm | post | fence

// What one end of a part is fixed to. Cars and hubs go by their places in the ride's lists.
pub type Anchor = car(Int) | hub(Int) | ground(Point)

pub data Part {
  name: Text,
  kind: Kind,
  from: Anchor,
  to: Anchor,         // Only an arm's two ends differ.
  width: Int,         // A round part's is its diameter.
  axle: Int? = none,  // The wheel's axle that it's on, if any.
  hub: Int? = none,   // The copy of a wheel that it belongs to, unless it's a post or the fence.
  depth: Int = 0,     // How deeply that wheel is nested.
}

pub spec fn Part.stands_for(self, kind: Kind, from: Anchor, to: Anchor, width: Int) -> Bool {
  @kind == kind and identical(@from, from) and identical(@to, to) and @width == width
}

// The rules as README.md gives them, for two parts in either order.
spec fn Part.is_checked_against(self, other: Part) -> Bool {
  if @kind is :car and other.kind is :car { return true }
  if other.kind is :post | :fence { return @kind is :car | :column | :arm }
  if @kind is :car and other.kind is :arm {
    return other.depth >= @depth and other.hub != @hub and other.axle != @axle
  }

  @kind is :column
    and @axle != other.axle
    and (other.kind is :car | :column or other.depth >= @depth)
}

// `first` is the earlier part.
pub fn is_checked(first: Part, second: Part) -> Bool {
  claim if Int(first.kind) <= Int(second.kind) {
    result == (first.is_checked_against(second) or second.is_checked_against(first))
  }

  // Nothing can hit a car unseen. What isn't checked is joined to the car, or passes underneath it.
  claim if first.kind is :car and not result {
    second.kind is :column | :arm
      and (first.hub == second.hub or first.axle == second.axle or second.depth < first.depth)
  }

  match (first.kind, second.kind) {
    (:car, :car) => true
    (:car | :column | :arm, :post | :fence) => true
    (:car | :column, :column) => first.axle != second.axle
    (:car, :arm) =>
      first.axle != second.axle and first.depth <= second.depth and first.hub != second.hub
    (:column, :arm) => first.axle != second.axle and first.depth <= second.depth
    else => false
  }
}

// A part at one moment, seen from above. Its edge is half its width from the line between `from`
// and `to`. Only an arm's two ends differ.
pub data Shape { kind: Kind, from: Point, to: Point, width: Int }

// `first` is the earlier part of a pair that's checked, so they aren't both arms.
pub inline fn gap_between(first: Shape, second: Shape) -> Int {
  widths = first.width + second.width

  // Much of a large ride's time goes on pairs of cars, so they skip the other cases.
  if second.kind is :car {
    return whole(1000.0 * (first.to - second.to).length()) - (widths >> 1)
  }

  match (first.kind, second.kind) {
    (_, :fence) => rounded_gap(-first.farthest_end(), first.width - second.width)
    (:arm, _) => rounded_gap(first.line_distance(second.to), widths)
    (_, :arm) => rounded_gap(second.line_distance(first.to), widths)
    else => rounded_gap((first.to - second.to).length(), widths)
  }
}

pub fn Shape.radius_mm(self) -> F64 { F64(@width) / 2000.0 }

// How far from the ride's middle it extends.
pub fn Shape.farthest_mm(self) -> F64 { @farthest_end() + @radius_mm() }

// How near the ride's middle it comes. The fence is a ring, and every other part is solid.
pub fn Shape.nearest_mm(self) -> F64 {
  if @kind is :fence { @radius_mm() } else { @line_distance(Point.zero()) - @radius_mm() }
}

fn Shape.farthest_end(self) -> F64 { max(@from.length(), @to.length()) }

// How far a point is from the nearest one between the shape's ends.
inline fn Shape.line_distance(self, point: Point) -> F64 {
  (line, offset) = (@to - @from, point - @from)
  along = offset.dot(line)
  if along <= 0.0 { return offset.length() }
  if along >= line.length_squared() { return (point - @to).length() }
  offset.cross(line).abs() / line.length()
}

// What's left of a distance without half of `widths`. Rounding keeps two parts that are a fixed
// distance apart from flickering between verdicts.
inline fn rounded_gap(distance_mm: F64, widths: Int) -> Int {
  // An odd width leaves half a micrometer. A shade less is taken, or noise would break the tie.
  odd_half = if (widths & 1) == 0 { 0.0 } else { 0.4999 }
  whole(1000.0 * distance_mm - odd_half) - (widths >> 1)
}

fn whole(micrometers: F64) -> Int { micrometers.round().to_int() else panic("arms are short") }
