// Where a ride's hubs, cars, seats and parts are at one moment, and how they're moving.
import ./assembly { Car, Hub, Mount, Seat }
import ./motion { Body, Point }
import ./part { Anchor, Part, Shape }
import ./schedule { Schedule }

// The hubs and cars are in the ride's own order.
pub data Snapshot { hubs: List<Body>, cars: List<Body> }

pub fn at(schedule: Schedule, hubs: [Hub], cars: [Car], time: F64) -> Snapshot {
  turnings = schedule.drives.map(drive => motion.turning(drive, schedule.end_ms, time))
  var bodies = List<Body>()
  for hub in hubs {
    base = if hub.mount is some(mount) { body_on(mount, bodies) } else { motion.ground() }
    bodies.push(base.spin(motion.Turning { angle: hub.loading_angle }).spin(turnings[hub.drive]))
  }

  Snapshot { cars: cars.map(car => body_on(car.mount, bodies)), hubs: bodies }
}

fn body_on(mount: Mount, hubs: [Body]) -> Body { hubs[mount.hub].carry(mount.offset, mount.angle) }

// The seat's own x axis points the way that its rider faces.
pub fn Snapshot.seat(self, seat: Seat) -> Body { @cars[seat.car].carry(seat.offset, seat.facing) }

pub fn Snapshot.shape(self, part: Part) -> Shape {
  claim result.kind == part.kind and result.width == part.width
  claim if part.to is :car(car) { identical(result.to, @cars[car].position) }

  Shape { kind: part.kind, from: @position(part.from), to: @position(part.to), width: part.width }
}

fn Snapshot.position(self, anchor: Anchor) -> Point {
  match anchor {
    :car(car) => @cars[car].position
    :hub(hub) => @hubs[hub].position
    :ground(point) => point
  }
}
