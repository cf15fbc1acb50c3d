// How far and how fast a ride's parts could go, if every arm were stretched out and every wheel
// turned the same way.
import ./assembly { Mount }
import ./motion
import ./ride { Ride }

// The ride's reach: how far from the middle a car, column or arm could extend.
pub fn reach_mm(ride: Ride) -> F64 {
  cars = ride.cars.map(car => stretched_mm(ride, car.mount) + F64(car.radius))
  arms = ride.arms.map(arm => stretched_mm(ride, arm.end) + F64(arm.width) / 2.0)
  columns = ride.hubs.filter_map(
    hub => hub.column_radius.map(radius => stretched_mm(ride, hub.mount) + F64(radius))
  )
  (cars + arms + columns).max() else panic("a ride has a car")
}

// The total length of the arms that lead here.
fn stretched_mm(ride: Ride, mount: Mount?) -> F64 {
  end = mount else return 0.0
  stretched_mm(ride, ride.hubs[end.hub].mount) + end.offset.length()
}

// No car ever moves faster than this, in millimeters a second.
pub fn top_speed(ride: Ride) -> F64 {
  hubs = hub_bounds(ride)
  ride.cars.map(car => mount_bound(car.mount, hubs).speed).max() else panic("a ride has a car")
}

// No part ever turns this many degrees in less time. It's infinite if nothing turns.
pub fn ms_to_turn(ride: Ride, degrees: F64) -> F64 {
  spin = hub_bounds(ride).map(bound => bound.spin).max() else panic("a ride has a wheel")
  degrees / (spin.to_degrees() / 1000.0)
}

// How fast something could turn and travel, in radians and millimeters a second.
data Bound { spin: F64 = 0.0, speed: F64 = 0.0 }

fn hub_bounds(ride: Ride) -> List<Bound> {
  var bounds = List<Bound>()
  for hub in ride.hubs {
    base = if hub.mount is some(mount) { mount_bound(mount, bounds) } else { Bound {} }
    own = motion.radians_per_second(ride.schedule.drives[hub.drive]).abs()
    bounds.push(Bound { ..base, spin: base.spin + own })
  }

  bounds
}

fn mount_bound(mount: Mount, hubs: [Bound]) -> Bound {
  hub = hubs[mount.hub]
  Bound { ..hub, speed: hub.speed + hub.spin * mount.offset.length() }
}
