// The ride as it's seen from above. Its middle is at the origin.
import markup
import math { tau }
import vectors { vec2 }
import ../motion { Body, Point }
import ./animation { Placement, number }
import ./film { Film }

const ride_radius = 296.0
const deck_radius = 338.0

data View { film: read Film, pixels_per_mm: F64 }

pub fn draw(film: Film) -> Html {
  view = View { film, pixels_per_mm: ride_radius / film.reach() }
  layers: List<Html> = [deck(), view.platforms(), view.arms(), view.cars()]
  Html.join(layers)
}

// The page's y axis points down.
fn View.pixels(self, mm: Point) -> Point { vec2(mm.x, -mm.y).scale(@pixels_per_mm) }

fn View.place(self, body: Body) -> Placement {
  Placement { at: @pixels(body.position), degrees: -body.turning.angle.to_degrees() }
}

fn View.car_radius(self, car: Int) -> F64 { F64(@film.ride.cars[car].radius) * @pixels_per_mm }

fn deck() -> Html {
  bulbs = List.filled_by(48, bulb => {
    at = motion.heading(tau * F64(bulb) / 48.0).scale(deck_radius)
    light: Html = "<circle cx='{number(at.x)}' cy='{number(at.y)}' r='3' class='bulb'/>"
    light
  })

  "<circle r='{deck_radius}' class='deck'/>{bulbs}\n"
}

fn View.platforms(self) -> Html {
  var platforms: Html = ""
  for car, body in @film.frames[0].cars {
    (at, radius) = (@pixels(body.position), number(@car_radius(car) + 4.0))
    platforms.add(
      "<circle cx='{number(at.x)}' cy='{number(at.y)}' r='{radius}' class='platform'/>\n"
    )
  }

  platforms
}

fn View.arms(self) -> Html {
  ride = @film.ride
  var spokes: List<Text> = List.filled(ride.hubs.size, "")
  for mount in ride.hubs.filter_map(hub => hub.mount) + ride.cars.map(car => car.mount) {
    spokes[mount.hub].add("M0,0L{animation.coordinates(@pixels(mount.offset))}")
  }

  var arms: Html = ""
  for index, hub in ride.hubs {
    width = if hub.mount is none { 11 } else { 6 }
    wheel: Html = """
      <path d='{spokes[index]}' class='arm-edge' stroke-width='{width + 3}'/>
      <path d='{spokes[index]}' class='arm' stroke-width='{width}'/>
      <circle r='{width + 4}' class='hub'/><circle r='2.5' class='pin'/>
      """
    arms.add(@film.timeline.move(@film.frames.map(frame => @place(frame.hubs[index])), wheel))
  }

  arms
}

fn View.cars(self) -> Html {
  var cars: Html = ""
  for index, car in @film.ride.cars {
    cottage: Html = """
      <title>{car.name}</title>
      <use href='#roof' fill='{@film.car_colors[index]}' transform='scale({number(@car_radius(index), 2)})'/>
      """
    cars.add(@film.timeline.move(@film.frames.map(frame => @place(frame.cars[index])), cottage))
  }

  cars
}
