// Where every part of the ride is at a given time, and how it's moving.
//
// Lengths are in millimeters, times in seconds and angles in radians. The ride is seen from above,
// with y pointing up, so angles grow counterclockwise.
import math { tau }
import vectors { Vec2, vec2 }
import ./schedule { Drive, Schedule }

pub type Point = Vec2<F64>

// An angle, and its first and second derivatives.
pub data Turning { angle: F64 = 0.0, speed: F64 = 0.0, acceleration: F64 = 0.0 }

// A rigid part. Its own x axis points along `turning.angle`.
pub data Body { position: Point, velocity: Point, acceleration: Point, turning: Turning }

pub fn heading(angle: F64) -> Point { vec2(angle.cos(), angle.sin()) }

pub fn ground() -> Body {
  Body {
    position: Vec2.zero(),
    velocity: Vec2.zero(),
    acceleration: Vec2.zero(),
    turning: Turning {},
  }
}

// A part that's fixed to this one, at an offset and an angle in this one's own axes.
pub fn Body.carry(self, offset: Point, angle: F64) -> Body {
  out = offset.rotate(heading(@turning.angle))
  along = out.perpendicular()
  Body {
    position: @position + out,
    velocity: @velocity + along.scale(@turning.speed),
    acceleration: @acceleration
      + along.scale(@turning.acceleration)
      - out.scale(@turning.speed * @turning.speed),
    turning: Turning { ..@turning, angle: @turning.angle + angle },
  }
}

// A wheel that turns on this part.
pub fn Body.spin(self, turning: Turning) -> Body {
  Body {
    ..self,
    turning: Turning {
      angle: @turning.angle + turning.angle,
      speed: @turning.speed + turning.speed,
      acceleration: @turning.acceleration + turning.acceleration,
    },
  }
}

pub fn seconds(ms: Int) -> F64 { F64(ms) / 1000.0 }

pub fn radians_per_second(drive: Drive) -> F64 { drive.run.speed.rpm() * tau / 60.0 }

// A time in which a wheel is starting or braking.
pub data Ramp { from: F64, to: F64 }

pub fn ramps(schedule: Schedule) -> List<Ramp> {
  end = seconds(schedule.end_ms)
  var found = List<Ramp>()
  for drive in schedule.drives {
    if drive.run.speed.turns == 0 { continue }
    found.push(Ramp {
      from: seconds(drive.wait_ms),
      to: seconds(drive.wait_ms + drive.run.start_ms),
    })

    found.push(Ramp { from: end - drive.stop.braking_seconds(), to: end })
  }

  found
}

// How a wheel is turning on the arm that carries it, in a ride that ends at `end_ms`.
pub fn turning(drive: Drive, end_ms: Int, time: F64) -> Turning {
  speed = radians_per_second(drive)
  (starting, braking) = (seconds(drive.run.start_ms), drive.stop.braking_seconds())
  (elapsed, left) = (time - seconds(drive.wait_ms), seconds(end_ms) - time)
  if left < braking {
    // Braking is a start that's played backward from the landing, so rounding can't move that.
    landing =
      drive.run.speed.direction() * tau * F64(drive.stop.steps) / F64(drive.run.loading_positions)
    mirror = ramp(speed, braking, left)
    return Turning {
      angle: landing - mirror.angle,
      speed: mirror.speed,
      acceleration: -mirror.acceleration,
    }
  }

  if elapsed < starting { return ramp(speed, starting, elapsed) }
  Turning { angle: speed * (elapsed - starting / 2.0), speed }
}

// A wheel that eases from rest to `speed` in `duration`. It's at rest until `elapsed` is positive.
fn ramp(speed: F64, duration: F64, elapsed: F64) -> Turning {
  if elapsed <= 0.0 { return Turning {} }
  u = elapsed / duration
  Turning {
    angle: speed * duration * u * u * u * (1.0 - u / 2.0),
    speed: speed * u * u * (3.0 - 2.0 * u),
    acceleration: speed / duration * 6.0 * u * (1.0 - u),
  }
}
