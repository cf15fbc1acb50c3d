import ../probes { is_near }
import ../ride { Ride }
import ../sketches
import ./viewer { Picture }

// At (10, 0), and facing up the page.
fn rider() -> Body { motion.ground().carry(vec2(10.0, 0.0), pi / 2.0) }

fn view_of(x: F64, y: F64) -> Placement { project(rider(), 20.0, vec2(x, y), 20.0) }

test "what's ahead is in the middle, and what's to the left is on the left" {
  expect view_of(10.0, 100.0).at.x.is_near(0.0, 1e-9)
  expect view_of(-90.0, 100.0).at.x.is_near(-skyline_width / 8.0, 1e-9)
}

test "twice as far is half the size, and nearer the horizon" {
  (near, far) = (view_of(10.0, 100.0), view_of(10.0, 200.0))
  expect near.size.is_near(2.0 * far.size, 1e-9) and near.at.y > far.at.y > 0.0
}

test "a car that's on top of the rider has a finite size" {
  expect view_of(10.0, 0.0).size.is_finite()
}

test "far things are painted first, and things behind aren't painted" {
  views: List<List<Placement>> = [
    [view_of(10.0, 100.0)],
    [view_of(10.0, -100.0)],
    [view_of(20.0, 300.0)],
  ]

  expect painting_order(views, 0) == [2, 0]
}

test "a close car that passes behind doesn't cross the window" {
  views: List<List<Placement>> = [[view_of(9.9, -5.0), view_of(10.1, -5.0)]]
  expect painting_order(views, 0).is_empty()
}

// Where the lantern's light hangs from its hook, and where the ball is in its dish.
fn lantern_at(picture: Picture, ms: Int) -> Point {
  pose = picture.pose(picture.only("href", "#lantern"), ms)
  pose.point(0.0, 68.0) - pose.origin
}

fn ball_at(picture: Picture, ms: Int) -> Point {
  picture.pose(picture.only("class", "ball"), ms).origin
    - picture.pose(picture.only("href", "#dish"), ms).origin
}

// The dish's scale, as it's read from its rim and that rim's label.
fn g_per_pixel(picture: Picture) -> F64 {
  dish = picture.elements.find_where(element => element.get("id") == "dish")
    else panic("the dish is defined")
  ["rim:", g, "g"] =
    picture.only("class", "dish-label rim").text.words().list() else panic("the rim is labeled")
  (g.to_float() else panic("not a force")) / picture.elements[dish + 1].number("r")
}

fn window_middle(picture: Picture) -> Point {
  picture.pose(picture.only("href", "#window-frame"), 0).origin
}

fn skyline_at(picture: Picture, ms: Int) -> F64 {
  picture.pose(picture.only("fill", "url(#skyline)"), ms).origin.x - window_middle(picture).x
}

test "a rider who is driven round to the left is thrown right, and sees the skyline go right" {
  wheel = `
    "scale": 10,
    "wheel": { "name": "main", "rpm": 30, "braking_limit": 30, "arms": [
      { "length_mm": 100, "car": { "name": "Car", "radius_mm": 20, "seats": [{ "facing_deg": 90 }] } }
    ] }
    `
  model = sketches.with_program(wheel)
  picture = viewer.show(model)

  // The cruise's force is just over 1 g, and a tenth of a second is a twentieth of a turn.
  expect is_near(lantern_at(picture, 5000), vec2(48.2, 47.9), 0.2)
  expect is_near(ball_at(picture, 5000), vec2(35.0, 0.0), 0.1)
  expect (skyline_at(picture, 5100) - skyline_at(picture, 5000)).is_near(60.0, 0.2)

  // The ball rolls back, toward the foot of the page, at the start, and forward under the brakes.
  expect ball_at(picture, 500).y > 1.0
  expect ball_at(picture, model.schedule.end_ms - 500).y < -1.0

  forward = picture.only("class", "dish-label forward")
  expect forward.text == "forward" and forward.get("x") == "" and forward.number("y") < -35.0
  expect forward.parent == picture.only("href", "#dish").parent
  expect lantern_at(picture, model.schedule.end_ms + 500) == vec2(0.0, 68.0)
}

// The ways that are ahead of a rider and to the rider's right, on the ground.
fn axes_of(model: Ride, seat: Seat, ms: Int) -> (Point, Point) {
  angle = model.at(ms).seat(seat).turning.angle
  (vec2(angle.cos(), angle.sin()), vec2(angle.sin(), -angle.cos()))
}

test "the lantern and the ball show the force of the chosen seat's path" {
  model = sketches.crowded()
  seat = model.seats[each(2, 7, 8)]
  picture = viewer.show_from(model, seat)
  for ms in picture.moments() {
    (force, (ahead, right)) = (probes.force_from_path(model, seat, ms), axes_of(model, seat, ms))
    light = lantern_at(picture, ms)
    expect (light.x / light.y).is_near(force.dot(right), 0.001)

    ball_g = ball_at(picture, ms).scale(g_per_pixel(picture))
    expect is_near(ball_g, vec2(force.dot(right), -force.dot(ahead)), 0.001)
  }
}

test "the skyline fills the window, and goes by once for each turn of the chosen seat" {
  model = sketches.crowded()
  seat = model.seats[each(2, 7, 8)]
  picture = viewer.show_from(model, seat)
  (pattern, strip) = (picture.only("id", "skyline"), picture.only("fill", "url(#skyline)"))
  for ms in picture.moments() {
    turns = model.at(ms).seat(seat).turning.angle / tau
    expect skyline_at(picture, ms).is_near(turns * pattern.number("width"), 0.06)

    left = skyline_at(picture, ms) + strip.number("x")
    expect left <= -219.9 and left + strip.number("width") >= 219.9
  }
}

// The cottages and pillars that are drawn at this time, in the order in which they're painted. A
// cottage goes by its number.
fn props_at(picture: Picture, ms: Int) -> List<(Text, viewer.Pose)> {
  var shown = List<(Text, viewer.Pose)>()
  for slot in picture.elements {
    if slot.tracks.is_empty() or not slot.link(ms).starts_with("#prop") { continue }
    prop = picture.elements.find_where(element => "#{element.get("id")}" == slot.link(ms))
      else panic("the prop is defined")
    drawing = picture.elements[prop + 1].get("href")
    if drawing == "#cottage" {
      shown.push((picture.elements[prop + 2].text, picture.pose(slot, ms)))
    }

    if drawing == "#pillar" { shown.push(("pillar", picture.pose(slot, ms))) }
  }

  shown
}

test "the chosen rider sees the other cars where they are, with the near ones in front" {
  model = sketches.crowded()
  seat = model.seats[each(2, 7, 8)]
  picture = viewer.show_from(model, seat)
  var sightings = 0
  for moment in picture.moments() {
    // Slots change hands on the frames themselves, so this looks just after one.
    ms = moment + 1
    (shown, (ahead, right)) = (props_at(picture, ms), axes_of(model, seat, ms))
    expect shown.map(cottage => cottage.1.origin.y.round()).is_sorted()
    for index, body in model.at(ms).cars {
      car = model.cars[index]
      drawn = shown.filter(cottage => cottage.0 == car.number)
      sight = body.position - model.at(ms).seat(seat).position
      x = sight.dot(right).atan2(sight.dot(ahead)) / tau * 1200.0
      expect drawn.size <= if index == seat.car { 0 } else { 1 }
      if index != seat.car and x.abs() < 220.0 { expect drawn.size == 1 }
      for (_, pose) in drawn {
        expect (pose.origin.x - window_middle(picture).x).is_near(x, 0.2)
        expect pose.size.is_near(F64(car.radius) / sight.length() / tau * 1200.0, 0.05)
        sightings += 1
      }
    }
  }

  expect sightings > 50
}

// How far a line of sight goes before it meets a circle, if it does.
fn distance_along(sight: Point, center: Point, radius: F64) -> F64? {
  (along, aside) = (center.dot(sight), center.cross(sight))
  if along < 0.0 or aside.abs() > radius { return none }
  along - (radius * radius - aside * aside).sqrt()
}

test "a column or a post shows wherever it's the first thing in the rider's line of sight" {
  var design = sketches.fenced().design
  edit garden = design.wheel.arms[0].wheel else panic("the arm has a wheel")
  edit rose = garden.arms[0].car else panic("that has a car")
  rose.seats[0].facing_deg = each(0, 180)
  model = ride.build(design)
  picture = viewer.show(model)
  middle = window_middle(picture).x
  var seen = 0, hidden = 0
  for moment in picture.moments() {
    (shown, now) = (props_at(picture, moment + 1), model.at(moment + 1))
    eye = now.seat(model.seats[0])
    circles = model.parts[1..]
      .filter(part => part.kind is :car | :column | :post)
      .map(part => now.shape(part))
    for x in -210..=210 by 7 {
      sight = motion.heading(eye.turning.angle - F64(x) * tau / 1200.0)

      // A cottage is drawn a little narrower than its circle, so an edge could be seen either way.
      [thin, wide] = [0.85, 1.05].map(
        share => circles
          .filter_map(
            shape => distance_along(sight, shape.to - eye.position, share * shape.radius_mm())
              .map(mm => (mm, shape.kind != :car))
          )
          .sorted_by(hit => hit.0)
          .map(hit => hit.1)
      ) else panic("there are two")
      if thin != wide { continue }

      top = shown.last_where(prop => (prop.1.origin.x - middle - F64(x)).abs() < prop.1.size)
      expect (top is some(prop) and prop.0 == "pillar") == (thin.first() == true)
      if thin.first() == true { seen += 1 } else if thin.has(true) { hidden += 1 }
    }
  }

  expect seen > 50 and hidden > 20
}

test "a wide column hides a car that's behind its edge, though nearer than its middle" {
  column = project_pillar(rider(), 20.0, vec2(10.0, 110.0), 100.0)
  car = project(rider(), 20.0, vec2(102.0, 50.0), 3.0)
  expect column.size.is_near((100.0 / 110.0).asin() * pixels_per_radian, 1e-9)
  expect car.at.x + car.size < column.size and painting_order([[column], [car]], 0) == [1, 0]
}

test "a column that the rider is inside fills the view, unless it's on the car's own axle" {
  (length, seat_out, sizes) = each(("10", "0", "220"), ("0", "0", ""), ("0", "-40", "100"))
  wheel = `
    "wheel": { "name": "main", "rpm": 6, "braking_limit": 9, "column_radius_mm": 20, "arms": [
      { "length_mm": LENGTH, "car": { "name": "Car", "radius_mm": 50, "seats": [{ "out_mm": OUT }] } }
    ] }
    `
  model = sketches.with_program(wheel.replace("LENGTH", length).replace("OUT", seat_out))
  picture = viewer.show(model)
  shown = props_at(picture, 3001)
  expect shown.map(prop => "{prop.1.size}").join(" ") == sizes
  expect shown.all(prop => prop.1.origin.x == window_middle(picture).x)
}
