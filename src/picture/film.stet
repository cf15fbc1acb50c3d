// The ride at each frame of the animation, which all parts of the picture share.
import ../assembly { Seat }
import ../bounds
import ../forces
import ../motion { Body }
import ../part { Part, Shape }
import ../ride { Ride }
import ../snapshot { Snapshot }
import ./animation { Timeline }

const rest_ms = 2000  // The cars stay at their platforms for this long before the next ride.

const degrees_per_frame = 6.0
const frames_per_ramp = 10.0

// The scale of forces is never finer than this, or rounding noise could fill it.
const faintest_g = 0.00001

const palette: List<Text> = ["#ef6f7b", "#f2b84b", "#6fa8f0", "#6fd0a0", "#c08cf0", "#f09a5c"]

pub data Film {
  ride: read Ride,
  timeline: Timeline,
  frames: List<Snapshot>,
  car_colors: List<Text>,
}

pub fn shoot(ride: Ride) -> Film {
  frame_ms = frame_length_ms(ride)
  timeline = Timeline { frame_ms, frames: (ride.schedule.end_ms + rest_ms).ceil_div(frame_ms) + 1 }
  frames = List.filled_by(timeline.frames, frame => ride.at(frame * frame_ms))
  car_colors = List.filled_by(ride.cars.size, car => {
    ride.cars[car].color.map(color => "{color}") else palette[car % palette.size]
  })

  Film { ride, timeline, frames, car_colors }
}

// A viewer moves things in straight lines between frames, so a fast ride needs more of them. So
// does a quick start or stop, or its jolt could fall between two.
fn frame_length_ms(ride: Ride) -> Int {
  var ms = bounds.ms_to_turn(ride, degrees_per_frame)
  for ramp in motion.ramps(ride.schedule) {
    ms = min(ms, 1000.0 * (ramp.to - ramp.from) / frames_per_ramp)
  }

  ms.to_int_clamped(10, 50)
}

pub fn Film.seat_track(self, seat: Seat) -> List<Body> { @frames.map(frame => frame.seat(seat)) }

pub fn Film.part_track(self, part: Part) -> List<Shape> { @frames.map(frame => frame.shape(part)) }

// How far from the middle any part extends in any frame, posts and the fence included.
pub fn Film.farthest_mm(self) -> F64 {
  var farthest = 0.0
  for frame in @frames {
    for part in @ride.parts { farthest = max(farthest, frame.shape(part).farthest_mm()) }
  }

  farthest
}

// The strongest force on this seat in any frame.
pub fn Film.drawn_g(self, seat: Seat) -> F64 {
  @frames.map(frame => forces.felt(@ride, frame.seat(seat)).length()).max()
    else panic("a film has frames")
}

// The strongest force on any seat in any frame, which sets the scale of the arrows.
pub fn Film.strongest_g(self) -> F64 {
  var strongest = faintest_g
  for seat in @ride.seats { strongest = max(strongest, @drawn_g(seat)) }
  strongest
}
