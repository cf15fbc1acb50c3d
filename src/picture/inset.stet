// What one rider sees. The origin is in the middle of the window, on the horizon.
//
// The view is a slice of a panorama: a thing's bearing gives its x, and its distance its size.
import markup
import math { pi, tau }
import vectors { vec2 }
import ../assembly { Seat }
import ../forces
import ../motion { Body, Point }
import ../report
import ./animation { Placement, number }
import ./film { Film }

pub const half_width = 220.0

// The artwork's #skyline pattern goes once round the horizon.
const skyline_width = 1200.0
const pixels_per_radian = skyline_width / tau

const lamp_count = 16
const dish_radius = 35.0  // This is the scenery's #dish.

// Something that stands on the deck. Its drawing is about two units wide, and stands on its origin.
data Prop { drawing: Html, view: List<Placement> }

pub fn draw(film: Film, seat: Seat, strongest_g: F64) -> Html {
  rider = film.seat_track(seat)
  pushes = rider.map(body => forces.felt_by_rider(film.ride, body))
  """
    <g clip-path='url(#window)'>
    <use href='#sky'/>{skyline(film, rider)}<use href='#floor'/>
    {scene(film, props(film, seat, rider))}
    {lantern(film, pushes)}{meter(film, pushes, strongest_g)}
    </g>
    <use href='#window-frame' stroke='{film.car_colors[seat.car]}'/>
    """
}

// When the rider turns left, the skyline slides to the right.
fn skyline(film: Film, rider: [Body]) -> Html {
  shifts = rider.map(body => body.turning.angle * pixels_per_radian)
  extent = (shifts.map(shift => shift.abs()).max() else panic("a film has frames")) + half_width
  film.timeline.move(
    shifts.map(shift => Placement { at: vec2(shift, 0.0) }),
    "<rect x='{number(-extent)}' y='-150' width='{number(2.0 * extent)}' height='150' fill='url(#skyline)'/>",
  )
}

// The other cars, the columns and posts, and a ring of lamps round the deck.
fn props(film: Film, seat: Seat, rider: [Body]) -> List<Prop> {
  own_car = film.ride.cars[seat.car]
  eye_mm = F64(own_car.radius)
  var found = List<Prop>()
  for index, car in film.ride.cars {
    if index == seat.car { continue }
    found.push(Prop {
      drawing: """
        <use href='#cottage' fill='{film.car_colors[index]}'/>
        <text transform='translate(0,-1.3)scale(.025)' class='number'>{car.number}</text>
        """,
      view: List.filled_by(rider.size, frame => {
        project(rider[frame], eye_mm, film.frames[frame].cars[index].position, F64(car.radius))
      }),
    })
  }

  for part in film.ride.parts {
    if part.kind is not :column | :post { continue }
    track = film.part_track(part)
    radius = track[0].radius_mm()

    // A seat that's within a column on its car's own axle is taken to be on top of it.
    if part.kind is :column and part.axle == own_car.mount.axle and seat.offset.length() <= radius {
      continue
    }

    color = if part.kind is :column { "#d9def0" } else { "#7fc4e8" }
    found.push(Prop {
      drawing: "<use href='#pillar' fill='{color}'/>",
      view: List.filled_by(rider.size, frame => {
        project_pillar(rider[frame], eye_mm, track[frame].to, radius)
      }),
    })
  }

  farthest_mm = film.farthest_mm()
  for lamp in 0..lamp_count {
    at = motion.heading(tau * (F64(lamp) + 0.5) / F64(lamp_count)).scale(1.3 * farthest_mm)
    view = rider.map(body => project(body, eye_mm, at, 0.1 * farthest_mm))
    found.push(Prop { drawing: "<use href='#lamp'/>", view })
  }

  found
}

// SVG paints in a fixed order. So the props are only defined, and a stack of slots shows them,
// with the farthest in the first slot.
fn scene(film: Film, take props: List<Prop>) -> Html {
  var definitions: Html = "", views = List<List<Placement>>()
  for prop in take props {
    definitions.add("<g id='prop{views.size}'>{prop.drawing}</g>")
    views.push(prop.view)
  }

  orders = List.filled_by(film.frames.size, frame => painting_order(views, frame))
  depth = orders.map(order => order.size).max() else panic("a film has frames")
  slots = List.filled_by(
    depth,
    slot => film.timeline.relay("prop", orders.map(order => order.get(slot)), views),
  )
  "<defs>{definitions}</defs>{slots}"
}

// In the rider's own axes, where x is forward and y is to the left.
fn seen_by(rider: Body, at: Point) -> Point {
  (at - rider.position).rotate(motion.heading(-rider.turning.angle))
}

fn project(rider: Body, eye_mm: F64, at: Point, unit_mm: F64) -> Placement {
  seen = seen_by(rider, at)

  // In a clash the eye can be inside another car, which then just fills the view.
  pixels_per_mm = pixels_per_radian / max(seen.length(), unit_mm / 2.0)
  Placement {
    at: vec2(-seen.y.atan2(seen.x) * pixels_per_radian, eye_mm * pixels_per_mm),
    size: unit_mm * pixels_per_mm,
  }
}

// A column or a post is placed by its two edges. A wide one's middle is farther off than some of
// what it hides, but its edges never are.
fn project_pillar(rider: Body, eye_mm: F64, at: Point, radius_mm: F64) -> Placement {
  seen = seen_by(rider, at)
  edge_mm = max(seen.length_squared() - radius_mm * radius_mm, 0.0).sqrt()

  // Once it's this close, its foot is far below the window.
  foot = eye_mm * pixels_per_radian / max(edge_mm, eye_mm / 100.0)

  // In a clash the eye can be inside it, and then it fills the view.
  if edge_mm == 0.0 { return Placement { at: vec2(0.0, foot), size: half_width } }
  Placement {
    at: vec2(-seen.y.atan2(seen.x) * pixels_per_radian, foot),
    size: radius_mm.atan2(edge_mm) * pixels_per_radian,
  }
}

// The props that are in view between this frame and the next, farthest first.
fn painting_order(views: [List<Placement>], frame: Int) -> List<Int> {
  var order = List<Int>()
  for index, view in views {
    (now, next) = (view[frame], view.get(frame + 1) else view[frame])

    // A prop that passes behind the rider would otherwise sweep across the window.
    passes_behind = (now.at.x - next.at.x).abs() > pi * pixels_per_radian
    if not passes_behind and (is_in_window(now) or is_in_window(next)) { order.push(index) }
  }

  order.sorted_by(index => views[index][frame].at.y)
}

fn is_in_window(placement: Placement) -> Bool { placement.at.x.abs() - placement.size < half_width }

// It hangs along the force that the rider feels, gravity included.
fn lantern(film: Film, pushes: [Point]) -> Html {
  swings = pushes.map(push => Placement { at: vec2(0.0, 0.0), degrees: push.y.atan().to_degrees() })
  "<g transform='translate(-150,-150)'>{film.timeline.move(swings, "<use href='#lantern'/>")}</g>"
}

// A ball in a dish, which rolls up for a push forward. Its middle is on the rim at `strongest_g`.
fn meter(film: Film, pushes: [Point], strongest_g: F64) -> Html {
  pixels_per_g = dish_radius / strongest_g
  rolls = pushes.map(push => Placement { at: vec2(-push.y, -push.x).scale(pixels_per_g) })
  ball = film.timeline.move(rolls, "<circle r='5' class='ball'/>")
  """
    <g transform='translate(172,82)'><use href='#dish'/>
    <text y='-47' class='dish-label forward'>forward</text>
    <text x='-34' y='38' class='dish-label rim'>rim: {report.rounded(strongest_g)} g</text>
    {ball}</g>
    """
}
