// The ride as its designer describes it, in a JSON file. Every number's range is checked here.
import colors
import json { Json }
import ./speed { Speed }

pub type Thousandths = Decimal(3)
pub type Seconds = Thousandths where 0 <= it <= 86_400
pub type RampSeconds = Thousandths where 0.001 <= it <= 86_400
pub type BrakingLimit = Thousandths where 0.001 <= it <= 1_000_000
pub type Length = Thousandths where 0 <= it <= 1_000_000
pub type Radius = Thousandths where 0.001 <= it <= 1_000_000
pub type Offset = Thousandths where -1_000_000 <= it <= 1_000_000
pub type Degrees = Thousandths where -360 <= it <= 360
pub type Scale = Thousandths where 0.001 <= it <= 1_000_000
pub type Count = Int where 1 <= it <= 1000
pub type Name = Text where is_name(it), "must be one line of text that isn't blank"

pub data Design {
  name: Name,
  program: Program,
  wheel: Wheel,
  clearance_mm: Length = 5,  // Parts that pass closer than this have a near miss.
  scale: Scale = 1,          // Forces are given for a ride that's this many times the model's size.
  posts: List<Post> = [],
  fence_radius_mm: Radius?,
}

// Measured from the middle of the ride. Seen from above, x runs right and y runs up.
pub data Post { name: Name, x_mm: Offset, y_mm: Offset, radius_mm: Radius }

pub data Program {
  start_s: RampSeconds,  // How long each wheel takes to reach its speed.
  cruise_s: Seconds,     // How long all the wheels then run at full speed.
  stop_s: RampSeconds,   // The least that the slowdown may last.
}

pub data Wheel {
  name: Name,
  rpm: Speed,                   // Measured against the arm that carries the wheel.
  braking_limit: BrakingLimit,  // In rpm per second.
  arms: List<Arm>,
  repeat: Count = 1,  // The list of arms goes round the wheel this many times.
  loading_positions: Count = 1,
  wait_s: Seconds = 0,        // How long the wheel stands still before it starts.
  angle_deg: Degrees = 0,     // Where the first arm points at loading.
  column_radius_mm: Radius?,  // A round column stands on each copy's hub.
}
  where not arms.is_empty(), "a wheel needs at least one arm",
    // Otherwise a wheel could stop with its cars between the platforms.
    repeat % loading_positions == 0, "loading_positions must divide repeat"

pub data Arm { length_mm: Length, width_mm: Length = 0, car: Car?, wheel: Wheel? }
  where (car is none) != (wheel is none), "an arm carries either a car or a wheel"

pub data Car { name: Name, radius_mm: Radius, color: colors.Color?, seats: List<Seat> = [Seat {}] }
  where not seats.is_empty(), "a car needs at least one seat",
    seats.all(seat => seat.is_within(radius_mm)), "a seat is outside its car"

// Measured from the middle of the car, looking out along its arm.
pub data Seat { out_mm: Offset = 0, left_mm: Offset = 0, facing_deg: Degrees = 0 }

Design is Json

fn is_name(text: Str) -> Bool {
  not text.is_blank() and not text.chars.any(c => c.is_unsafe_to_print() or c is '\n' | '\t')
}

fn Seat.is_within(self, radius: Radius) -> Bool {
  (out, left) = (@out_mm.units, @left_mm.units)
  out * out + left * left <= radius.units * radius.units
}

// Unknown fields are refused, so that a misspelled one can't go unnoticed.
pub fn parse(source: [u8]) -> Design { json.decode_strict<Design>(source) }

// This wheel, and then the wheels of each of its arms in turn. Copies of a wheel are listed once.
pub spec fn Wheel.kinds(self) -> [Wheel] { [self] + @arms.flat_map(arm => arm.kinds()) }

pub spec fn Arm.kinds(self) -> [Wheel] {
  if @wheel is some(carried) { carried.kinds() } else { [] }
}

// The same wheels, but listed as often as they're built.
pub spec fn Wheel.copies(self) -> [Wheel] {
  [self] + repeated(@arms.flat_map(arm => arm.copies()), @repeat)
}

pub spec fn Arm.copies(self) -> [Wheel] {
  if @wheel is some(carried) { carried.copies() } else { [] }
}

// Every car that this wheel carries, on its own arms or on other wheels, as often as it's built.
pub spec fn Wheel.cars(self) -> [Car] { repeated(@arms.flat_map(arm => arm.cars()), @repeat) }

pub spec fn Arm.cars(self) -> [Car] {
  if @wheel is some(carried) { carried.cars() } else if @car is some(car) { [car] } else { [] }
}

// The width of every arm that's built, each just before those of the wheel that it carries.
pub spec fn Wheel.widths(self) -> [Length] {
  repeated(@arms.flat_map(arm => arm.widths()), @repeat)
}

pub spec fn Arm.widths(self) -> [Length] {
  if @wheel is some(carried) { [@width_mm] + carried.widths() } else { [@width_mm] }
}

pub spec fn repeated<T: Exact>(items: [T], times: Int) -> [T] {
  if times <= 0 { [] } else { repeated(items, times - 1) + items }
}

pub fn Wheel.family(self) -> List<Wheel> {
  claim identical(result, @kinds())

  var wheels: List<Wheel> = [self]
  for at, arm in @arms {
    invariant identical(wheels, [self] + @arms[..at].flat_map(done => done.kinds()))

    if arm.wheel is some(carried) { wheels.append(carried.family()) }
  }

  wheels
}
