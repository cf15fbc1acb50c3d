// Lists the parts of a ride that could run into each other, and names them.
import vectors { vec2 }
import ./assembly { Arm, Assembly, Car, Hub }
import ./design { Design }
import ./part { Anchor, Kind, Part }

// Nothing that could clash is left out of the parts, and each has its own place and size. The cars
// are first.
pub spec fn lists_all(
  parts: [Part],
  design: Design,
  hubs: [Hub],
  arms: [Arm],
  cars: [Car],
) -> Bool {
  cars.size <= parts.size
    and (every at, car in cars {
      parts[at].name == car.name
        and parts[at].stands_for(:car, :car(at), :car(at), 2 * car.radius.units)
    })
    and has_columns(parts, hubs)
    and are_arms(parts.filter(part => part.kind is :arm), arms)
    and are_posts(parts.filter(part => part.kind is :post), design.posts)
    and (design.fence_radius_mm is not some(radius)
      or lists(parts, :fence, :ground(vec2(0.0, 0.0)), radius))
}

spec fn lists(parts: [Part], kind: Kind, at: Anchor, radius: design.Radius) -> Bool {
  any part in parts { part.stands_for(kind, at, at, 2 * radius.units) }
}

spec fn has_columns(parts: [Part], hubs: [Hub]) -> Bool {
  every at, hub in hubs {
    if hub.column_radius is some(radius) { lists(parts, :column, :hub(at), radius) }
  }
}

spec fn are_arms(parts: [Part], arms: [Arm]) -> Bool {
  parts.size == arms.size and every at, arm in arms {
    parts[at].stands_for(:arm, :hub(arm.end.hub), arm.load, arm.width.units)
  }
}

spec fn are_posts(parts: [Part], posts: [design.Post]) -> Bool {
  parts.size == posts.size and every at, post in posts {
    foot = Anchor.ground(vec2(F64(post.x_mm), F64(post.y_mm)))
    parts[at].stands_for(:post, foot, foot, 2 * post.radius_mm.units)
  }
}

// Parts go by kind, as `is_checked` and `gap_between` expect.
pub spec fn are_in_order(parts: [Part]) -> Bool {
  every second in 0..parts.size, first in 0..second {
    Int(parts[first].kind) <= Int(parts[second].kind)
  }
}

pub fn list_parts(design: Design, built: Assembly) -> List<Part> {
  claim lists_all(result, design, built.hubs, built.arms, built.cars)
  claim are_in_order(result)

  var parts = car_parts(built) + column_parts(built.hubs)
  prove parts.filter(part => part.kind is :arm).is_empty()
  parts.append(arm_parts(built))
  prove parts.filter(part => part.kind is :post).is_empty()
  prove identical(parts.filter(part => part.kind is :arm), arm_parts(built))
  parts.append(post_parts(design.posts))
  prove identical(parts.filter(part => part.kind is :post), post_parts(design.posts))
  prove identical(parts.filter(part => part.kind is :arm), arm_parts(built))
  if design.fence_radius_mm is some(radius) {
    parts.push(round_part("fence", :fence, :ground(vec2(0.0, 0.0)), radius))
  }

  parts
}

fn car_parts(built: Assembly) -> List<Part> {
  List.filled_by(built.cars.size, index => {
    Car { name, radius, mount, .. } = built.cars[index]
    round = round_part(name, :car, :car(index), radius)
    Part { ..round, axle: mount.axle, hub: mount.hub, depth: built.hubs[mount.hub].depth }
  })
}

fn column_parts(hubs: [Hub]) -> List<Part> {
  claim every part in result { part.kind is :column }
  claim has_columns(result, hubs)

  var parts = List<Part>()
  for index, hub in hubs {
    radius = hub.column_radius else continue
    name: Text = if hub.mount is none { "main column" } else { "column {hub.number}" }
    round = round_part(name, :column, :hub(index), radius)
    parts.push(Part { ..round, axle: hub.axle, hub: index, depth: hub.depth })
  }

  parts
}

fn arm_parts(built: Assembly) -> List<Part> {
  claim are_arms(result, built.arms)

  built.arms.map(arm => {
    (name, hub, width) = ("arm {arm.number}", arm.end.hub, arm.width.units)
    Hub { axle, depth, .. } = built.hubs[hub]
    Part { name, kind: :arm, from: :hub(hub), to: arm.load, width, axle, hub, depth }
  })
}

fn post_parts(posts: [design.Post]) -> List<Part> {
  claim are_posts(result, posts)

  posts.map(post => {
    round_part(post.name, :post, :ground(vec2(F64(post.x_mm), F64(post.y_mm))), post.radius_mm)
  })
}

fn round_part(name: Str, kind: Kind, at: Anchor, radius: design.Radius) -> Part {
  Part { name, kind, from: at, to: at, width: 2 * radius.units }
}
