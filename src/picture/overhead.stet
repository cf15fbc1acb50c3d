// The ride as it's seen from above. Its middle is at the origin.
import markup
import math { tau }
import vectors { vec2 }
import ../assembly { Seat }
import ../bounds
import ../clearance { Survey }
import ../forces
import ../motion { Body, Point }
import ../part { Part, Shape }
import ./alert { Alert }
import ./animation { Placement, number }
import ./film { Film }
import ./label { Room }
import ./post_names
import ./trails
import ./wheel

const ride_radius = 286.0
const deck_radius = 338.0
const widest_view = 2.0  // Posts and the fence widen the view to this many times the ride's reach.
const longest_scale_bar = 150.0
const small_car = 16.0  // A car with less radius than this has its number above it.

// The smallest rides need a scale bar of under a micrometer.
type Millionths = Decimal(6)

data View { film: read Film, pixels_per_mm: F64 }

// A force of `strongest_g` gets a full-size arrow.
pub fn draw(film: Film, survey: Survey, rider: Seat, strongest_g: F64) -> Html {
  radius_mm = min(film.farthest_mm(), widest_view * bounds.reach_mm(film.ride))
  view = View { film, pixels_per_mm: ride_radius / radius_mm }
  alerts = alert.by_part(film, survey)
  layers: List<Html> = [
    deck(),
    view.scale_bar(),
    view.cut_off_note(),
    view.platforms(),
    view.paths(),
    view.wheels(alerts),
    view.cars(alerts),
    view.obstacles(alerts),
    view.gaze(rider),
    view.arrows(strongest_g),
    view.post_names(),
    view.numbers(),
  ]

  Html.join(layers)
}

// The page's y axis points down.
fn View.pixels(self, mm: Point) -> Point { vec2(mm.x, -mm.y).scale(@pixels_per_mm) }

fn View.place(self, body: Body) -> Placement {
  Placement { at: @pixels(body.position), degrees: -body.turning.angle.to_degrees() }
}

fn View.car_radius(self, car: Int) -> F64 { F64(@film.ride.cars[car].radius) * @pixels_per_mm }

fn View.at_start(self, part: Part) -> Shape { @film.frames[0].shape(part) }

fn View.radius(self, part: Part) -> F64 { @at_start(part).radius_mm() * @pixels_per_mm }

fn deck() -> Html {
  bulbs = List.filled_by(48, bulb => {
    at = motion.heading(tau * F64(bulb) / 48.0).scale(deck_radius)
    light: Html = "<circle cx='{number(at.x)}' cy='{number(at.y)}' r='3' class='bulb'/>"
    light
  })

  """
    <clipPath id='view'><circle r='{deck_radius}'/></clipPath>
    <circle r='{deck_radius}' class='deck'/>{bulbs}

    """
}

// It stands in the corner above the deck, on the right.
fn View.scale_bar(self) -> Html {
  limit = (1e6 * longest_scale_bar / @pixels_per_mm).to_int() else panic("arms are short")
  mm = Millionths.units(label.round_number(limit))
  """
    <g transform='translate(216,-330)'>
    <path d='M0,-6V0H{number(F64(mm) * @pixels_per_mm)}V-6' class='scale-bar'/>
    <text y='18' class='note'>{mm.text().without_trailing_zeros()} mm on the model</text></g>

    """
}

// Whether all of it is beyond the deck's rim, as only a post or the fence can be.
fn View.is_cut_off(self, part: Part) -> Bool {
  @at_start(part).nearest_mm() * @pixels_per_mm >= deck_radius
}

// It stands below the deck, between the two halves of the legend.
fn View.cut_off_note(self) -> Html {
  count = @film.ride.parts.count(part => @is_cut_off(part))
  if count == 0 { return "" }
  note = "{count.with_noun("part is", "parts are")} out of view."
  Room { x: 70.0, y: 354.0, width: 200.0 }.write(note, :plain)
}

fn View.platforms(self) -> Html {
  var platforms: Html = ""
  for car, body in @film.frames[0].cars {
    (at, radius) = (@pixels(body.position), number(@car_radius(car) + 4.0))
    platforms.add(
      "<circle cx='{number(at.x)}' cy='{number(at.y)}' r='{radius}' class='platform'/>\n"
    )
  }

  platforms
}

fn View.paths(self) -> Html {
  tracks = @film.ride.seats.map(seat => trails.Track {
    color: @film.car_colors[seat.car],
    places: @film.seat_track(seat).map(body => @pixels(body.position)),
  })

  trails.draw(@film.timeline, tracks)
}

fn View.wheels(self, alerts: [Alert]) -> Html {
  var wheels: Html = ""
  for index, arms in @arms_by_hub(alerts) {
    places = @film.frames.map(frame => @place(frame.hubs[index]))
    drawing = wheel.draw(@film.timeline, @film.ride.hubs[index], arms)
    wheels.add(@film.timeline.move(places, drawing))
  }

  wheels
}

fn View.arms_by_hub(self, alerts: [Alert]) -> List<List<wheel.Arm>> {
  ride = @film.ride

  // Among the parts, the arms are together and in the ride's own order.
  first_arm = ride.parts.find_where(part => part.kind is :arm) else panic("a ride has an arm")
  var by_hub = List.filled(ride.hubs.size, List<wheel.Arm>())
  for index, arm in ride.arms {
    by_hub[arm.end.hub].push(wheel.Arm {
      end: @pixels(arm.end.offset),
      width: F64(arm.width) * @pixels_per_mm,
      alert: alerts[first_arm + index],
    })
  }

  by_hub
}

// The columns, the posts and the fence. They're see-through, so that they never hide a car.
fn View.obstacles(self, alerts: [Alert]) -> Html {
  var obstacles: Html = ""
  for index, part in @film.ride.parts {
    if @is_cut_off(part) { continue }
    match part.kind {
      :column => obstacles.add(@column(part, alerts[index]))
      :post => obstacles.add(@post(part, alerts[index]))
      :fence => obstacles.add(@fence(part, alerts[index]))
      :car | :arm => {}
    }
  }

  obstacles
}

fn View.column(self, part: Part, alert: Alert) -> Html {
  places = @film.part_track(part).map(now => Placement { at: @pixels(now.to) })
  @film.timeline.move(places, "{alert.disc(@film.timeline, @radius(part))}{@circle(part)}")
}

fn View.post(self, part: Part, alert: Alert) -> Html {
  @on_deck(part, "{alert.disc(@film.timeline, @radius(part))}{@circle(part)}")
}

fn View.fence(self, part: Part, alert: Alert) -> Html {
  ring: Html = "<circle r='{number(@radius(part), 2)}' stroke-width='9'/>"
  @on_deck(part, "{alert.halo(@film.timeline, ring)}{@circle(part)}")
}

fn View.circle(self, part: Part) -> Html {
  radius = number(@radius(part), 2)
  "<circle r='{radius}' class='{part.kind.name}'><title>{part.name}</title></circle>"
}

// Puts the drawing of a part that never moves in its place, and cuts it off at the deck's rim.
fn View.on_deck(self, part: Part, drawing: Html) -> Html {
  at = animation.coordinates(@pixels(@at_start(part).to))
  "<g clip-path='url(#view)'><g transform='translate({at})'>{drawing}</g></g>\n"
}

fn View.post_names(self) -> Html {
  shown = @film.ride.parts.filter(part => part.kind is :post and not @is_cut_off(part))
  post_names.draw(shown.map(part => {
    at = @pixels(@at_start(part).to)
    post_names.Post { name: part.name, at, radius: @radius(part) }.within(deck_radius)
  }))
}

fn View.cars(self, alerts: [Alert]) -> Html {
  timeline = @film.timeline
  var cars: Html = ""
  for index, car in @film.ride.cars {
    places = @film.frames.map(frame => @place(frame.cars[index]))
    roof: Html = "<use href='#roof' fill='{@film.car_colors[index]}'/>"
    turning = timeline.move(places.map(place => Placement { ..place, at: vec2(0.0, 0.0) }), roof)

    cottage: Html = """
      <title>{car.name}</title>{alerts[index].disc(timeline, @car_radius(index))}
      <g transform='scale({number(@car_radius(index), 2)})'>{turning}</g>
      """
    cars.add(timeline.move(places.map(place => Placement { at: place.at }), cottage))
  }

  cars
}

// They're a layer of their own, so that no arrow or other part covers one.
fn View.numbers(self) -> Html {
  var numbers: Html = ""
  for index, car in @film.ride.cars {
    // A number would hide a small car, or a seat in the middle of a larger one.
    radius = @car_radius(index)
    has_middle_seat =
      @film.ride.seats.any(seat => seat.car == index and @pixels(seat.offset).length() < 8.0)
    y = if radius < small_car {
      -max(radius, alert.least_radius) - 4.0
    } else if has_middle_seat {
      -8.0
    } else {
      4.0
    }

    places = @film.frames.map(frame => Placement { at: @pixels(frame.cars[index].position) })
    text: Html = "<text y='{number(y)}' class='number outlined'>{car.number}</text>"
    numbers.add(@film.timeline.move(places, text))
  }

  numbers
}

// Shows which seat the inset is seen from, and where it looks.
fn View.gaze(self, rider: Seat) -> Html {
  @film.timeline.move(@film.seat_track(rider).map(body => @place(body)), "<use href='#gaze'/>")
}

fn View.arrows(self, strongest_g: F64) -> Html {
  var arrows: Html = ""
  for seat in @film.ride.seats {
    placements = @arrow_track(@film.seat_track(seat), strongest_g)
    arrow = @film.timeline.move(
      placements.map(placement => Placement { ..placement, at: vec2(0.0, 0.0) }),
      "<use href='#arrow'/>",
    )

    arrows.add(
      @film.timeline.move(
        placements.map(placement => Placement { at: placement.at }),
        "{arrow}<circle r='3.5' class='seat'><title>{seat.name}</title></circle>",
      )
    )
  }

  arrows
}

fn View.arrow_track(self, seat: [Body], strongest_g: F64) -> List<Placement> {
  var placements = List<Placement>(), degrees = 0.0
  for body in seat {
    force = forces.felt(@film.ride, body)

    // The arrow takes the short way round from where it was.
    pointing = -force.y.atan2(force.x).to_degrees()
    if force.length() > 0.0 {
      degrees += (pointing - degrees + 180.0).floor_mod(360.0) - 180.0
    }

    size = force.length() / strongest_g
    placements.push(Placement { at: @pixels(body.position), degrees, size })
  }

  placements
}
