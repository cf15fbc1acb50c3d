import ../design
import ../probes { is_near }
import ../ride { Ride }
import ../sketches { Furnished }
import ./page
import ./viewer { Picture }

test "an arrow points away from where its seat's path bends on the page" {
  model = sketches.crowded()
  shot = film.shoot(model)
  view = View { film: shot, pixels_per_mm: 2.0 }
  track = view.arrow_track(shot.seat_track(model.seats[0]), 0.5)
  step = motion.seconds(shot.timeline.frame_ms)
  for frame in 1..track.size - 1 {
    bend = track[frame - 1].at + track[frame + 1].at - track[frame].at.scale(2.0)
    full_size_g = bend.scale(20.0 / 2.0 / (step * step) / 9806.65)
    arrow_g = motion.heading(track[frame].degrees.to_radians()).scale(track[frame].size * 0.5)
    expect (arrow_g + full_size_g).length() < 0.002
    expect (track[frame].degrees - track[frame - 1].degrees).abs() <= 180.0
  }
}

// Turns millimeters on the model into places on the page. The first roof gives the scale.
data Plan { middle: Point, pixels_per_mm: F64 }

fn plan_of(picture: Picture, model: Ride) -> Plan {
  Plan {
    middle: picture.pose(picture.only("class", "deck"), 0).origin,
    pixels_per_mm: picture.pose(picture.all("href", "#roof")[0], 0).size
      / F64(model.cars[0].radius),
  }
}

// The place that's this far ahead of a part.
fn Plan.ahead(self, body: Body, mm: F64) -> Point {
  at = body.position + motion.heading(body.turning.angle).scale(mm)
  @middle + vec2(at.x, -at.y).scale(@pixels_per_mm)
}

test "every arm on the page ends at a car or a hub of its own" {
  picture = viewer.show(sketches.crowded())
  (wheels, loads) =
    (picture.all("class", "arm"), picture.all("class", "hub")[1..] + picture.all("href", "#roof"))
  for ms in picture.moments() {
    var ends = List<Point>()
    for wheel in wheels {
      for end in viewer.points(wheel.get("d")).filter(end => end.length() > 0.0) {
        ends.push(picture.pose(wheel, ms).point(end.x, end.y))
      }
    }

    // The Manor's arm has no length, so it shares an end with its hub.
    places = loads.map(load => picture.pose(load, ms).origin)
    expect ends.size == 9 and places.size == 10
    expect places.all(place => ends.any(end => is_near(end, place, 0.4)))
    expect ends.all(end => places.any(place => is_near(end, place, 0.4)))
  }
}

test "each roof has its car's name, place, size and heading" {
  model = sketches.crowded()
  picture = viewer.show(model)
  (plan, roofs) = (plan_of(picture, model), picture.all("href", "#roof"))
  titles = picture.elements.filter(element => element.tag == "title").map(title => title.text)
  expect titles[1..] == model.cars.map(car => car.name) + model.seats.map(seat => seat.name)
  expect roofs.size == model.cars.size
  for ms in picture.moments() {
    for index, body in model.at(ms).cars {
      (pose, radius) = (picture.pose(roofs[index], ms), F64(model.cars[index].radius))
      expect is_near(pose.origin, plan.ahead(body, 0.0), 0.2)
      expect is_near(pose.point(1.0, 0.0), plan.ahead(body, radius), 0.2)
    }
  }
}

// The length that the scale bar is labeled with, and how long it is on the page.
fn scale_bar_of(picture: Picture) -> (Text, F64) {
  at = picture.elements.find_where(element => element.get("class") == "scale-bar")
    else panic("the page has a scale bar")
  (bar, caption) = (picture.elements[at], picture.elements[at + 1])
  [from, _, _, to, _] = viewer.numbers(bar.get("d")) else panic("the bar has two ends")
  (caption.text.trim_suffix(" mm on the model"), (to - from) * picture.pose(bar, 0).size)
}

test "the scale bar is a round length, to the cars' own scale" {
  model = sketches.crowded()
  picture = viewer.show(model)
  (mm, pixels) = scale_bar_of(picture)
  expect mm == "100" and pixels.is_near(100.0 * plan_of(picture, model).pixels_per_mm, 0.1)
}

test "at any size, the scale bar measures how far a car is from the middle" {
  length = design.Thousandths.units(3.pow(each(0..19)))
  model = sketches.with_program("""
    "scale": 24, "wheel": \{ "name": "main", "rpm": 6, "braking_limit": 9,
      "arms": [\{ "length_mm": {length}, "car": \{ "name": "Car", "radius_mm": 0.001 } }] }
    """)
  picture = viewer.show(model)
  (caption, pixels) = scale_bar_of(picture)
  expect ["1", "2", "5"].has(caption.replace("0", "").replace(".", "")) and 60.0 <= pixels <= 150.0

  arm = picture.pose(picture.only("class", "seat"), 0).origin
    - picture.pose(picture.only("class", "deck"), 0).origin
  expect caption.to_float() is some(mm)
    and (arm.length() / pixels * mm).is_near(F64(length), 0.002 * F64(length))
}

test "the gaze is the chosen rider's" {
  model = sketches.crowded()
  rider = model.seats[each(2, 8)]
  picture = viewer.show_from(model, rider)
  (plan, gaze) = (plan_of(picture, model), picture.only("href", "#gaze"))
  for ms in picture.moments() {
    (pose, body) = (picture.pose(gaze, ms), model.at(ms).seat(rider))
    expect is_near(pose.origin, plan.ahead(body, 0.0), 0.2)
    expect is_near(pose.point(50.0 * plan.pixels_per_mm, 0.0), plan.ahead(body, 50.0), 0.2)
  }
}

test "each seat has an arrow that, read by the legend, is the force of its path" {
  model = sketches.crowded()
  picture = viewer.show(model)
  (plan, legend_g) = (plan_of(picture, model), picture.legend_g())
  (dots, arrows) = (picture.all("class", "seat"), picture.all("href", "#arrow"))
  expect dots.size == model.seats.size and arrows.size == model.seats.size + 1
  expect picture.pose(arrows[model.seats.size], 0).size == 1.0
  for ms in picture.moments() {
    for index, seat in model.seats {
      (place, arrow) = (plan.ahead(model.at(ms).seat(seat), 0.0), picture.pose(arrows[index], ms))
      expect is_near(picture.pose(dots[index], ms).origin, place, 0.2)
      expect is_near(arrow.origin, place, 0.2)

      force = probes.force_from_path(model, seat, ms)
      expect is_near(arrow.point(legend_g, 0.0) - arrow.origin, vec2(force.x, -force.y), 0.001)
    }
  }
}

// The tests above take this for granted, since the viewer doesn't trace shapes.
test "the artwork's arrow and gaze point along their own x axes" {
  picture = viewer.show(sketches.crowded())
  expect picture.only("id", "arrow").get("d") == "M0-2.5H54V-8L72 0L54 8V2.5H0Z"
  expect picture.only("id", "gaze").get("d") == "M0 0L36.6-82.2A90 90 0 0 1 36.6 82.2Z"
}

fn Plan.has_circle(
  self,
  picture: Picture,
  circle: viewer.Element,
  ms: Int,
  at: Point,
  mm: F64,
) -> Bool {
  pose = picture.pose(circle, ms)
  is_near(pose.origin, @middle + vec2(at.x, -at.y).scale(@pixels_per_mm), 0.2)
    and (circle.number("r") * pose.size).is_near(mm * @pixels_per_mm, 0.1)
}

test "columns, posts, the fence and arms' widths are drawn to the cars' scale" {
  model = sketches.fenced()
  picture = viewer.show(model)
  plan = plan_of(picture, model)
  expect plan.has_circle(picture, picture.only("class", "fence"), 0, vec2(0.0, 0.0), 370.0)
  expect picture.all("class", "post") is [pole, booth]
    and plan.has_circle(picture, pole, 0, vec2(0.0, 350.0), 6.0)
    and plan.has_circle(picture, booth, 0, vec2(-300.0, -300.0), 40.0)

  (columns, beams) = (picture.all("class", "column"), picture.all("class", "beam"))
  expect columns.size == 5 and beams.size == 4
  for ms in picture.moments() {
    for index, hub in model.at(ms).hubs {
      radius = if index == 0 { 60.0 } else { 12.0 }
      expect plan.has_circle(picture, columns[index], ms, hub.position, radius)
      if index == 0 { continue }
      beam = beams[index - 1]
      expect beam.number("stroke-width").is_near(16.0 * plan.pixels_per_mm, 0.01)
      expect viewer.points(beam.get("d")) is [_, end]
        and is_near(picture.pose(beam, ms).point(end.x, end.y), plan.ahead(hub, 0.0), 0.3)
    }
  }
}

test "the view just holds whichever part reaches farthest, up to twice the ride's reach" {
  (outer, inner, arm, reach) = each(
    (`"fence_radius_mm": 50,`, "", "", 110.0),
    (`"fence_radius_mm": 200,`, "", "", 200.0),
    (`"fence_radius_mm": 500,`, "", "", 220.0),
    (`"posts": [{ "name": "Near", "x_mm": -90, "y_mm": 120, "radius_mm": 20 }],`, "", "", 170.0),
    (`"posts": [{ "name": "Far", "x_mm": -300, "y_mm": 400, "radius_mm": 20 }],`, "", "", 220.0),
    ("", `"column_radius_mm": 300,`, "", 300.0),
    ("", "", `"width_mm": 300,`, 250.0),
  )

  model = sketches.with_program("""
    {outer} "wheel": \{ "name": "main", "rpm": 6, "braking_limit": 9, {inner}
      "arms": [\{ "length_mm": 100, {arm} "car": \{ "name": "Car", "radius_mm": 10 } }] }
    """)
  plan = plan_of(viewer.show(model), model)
  expect (reach * plan.pixels_per_mm).is_near(286.0, 0.3)
}

// An alert on the page: a disc or a ring about one place, or a line between two.
data Light { form: Text, is_clash: Bool, from: Point, to: Point }

fn lights_at(picture: Picture, ms: Int) -> List<Light> {
  var lights = List<Light>()
  for slot in picture.elements {
    if slot.tag != "use" or slot.tracks.is_empty() { continue }
    (link, pose) = (slot.link(ms), picture.pose(slot, ms))
    if link.starts_with("#alert") {
      lights.push(Light {
        form: "disc",
        is_clash: link == "#alert2",
        from: pose.origin,
        to: pose.origin,
      })
    } else if link.starts_with("#halo") {
      at = picture.elements.find_where(element => element.get("id") == link[1..])
        else panic("the halo is defined")
      (halo, outline) = (picture.elements[at], picture.elements[at + 1])
      end = viewer.points(outline.get("d")).last() else vec2(0.0, 0.0)
      is_clash = halo.get("class") == "halo clash"
      lights.push(Light {
        form: outline.tag,
        is_clash,
        from: pose.origin,
        to: pose.point(end.x, end.y),
      })
    }
  }

  lights
}

test "both parts of a finding light up, and no other part does" (drawn: Furnished, moment: u16) {
  model = drawn.build()
  if model.cars.size > 4 { return }
  survey = clearance.survey(model, 50)
  picture = viewer.parse(page.draw(model, survey, forces.peaks(model, 50), model.seats[0]))
  middle = picture.pose(picture.only("class", "deck"), 0).origin
  scale = 286.0 / min(2.0 * plain_reach(model.design.wheel), film.shoot(model).farthest_mm())
  ms = probes.scatter(moment, model.schedule.end_ms / picture.frame_ms) * picture.frame_ms + 1
  var lights = lights_at(picture, ms)
  for index, part in model.parts {
    // An alert fills each frame that has any of the 0.2 s either side of its spell.
    spells = survey.approaches
      .filter(approach => approach.first == index or approach.second == index)
      .flat_map(approach => approach.spells)
      .filter(spell => spell.from_ms - 200 - picture.frame_ms < ms - 1 < spell.to_ms + 200)
    if spells.is_empty() { continue }
    shape = model.at(ms).shape(part)
    form = match part.kind {
      :arm => "path"
      :fence => "circle"
      else => "disc"
    }

    at = lights.find_where(
      light => light.form == form
        and light.is_clash == spells.any(spell => spell.gap <= 0)
        and is_near(light.from, middle + vec2(shape.from.x, -shape.from.y).scale(scale), 0.5)
        and is_near(light.to, middle + vec2(shape.to.x, -shape.to.y).scale(scale), 0.5)
    ) else panic("the part isn't lit")
    _ = lights.remove(at)
  }

  expect lights.is_empty()
}

test "24 small cars each have a light, upright number, which nothing is painted over" {
  wheel = `
    "wheel": { "name": "main", "rpm": 6, "braking_limit": 9, "repeat": 24, "column_radius_mm": 9,
      "arms": [{ "length_mm": 300, "car": { "name": "Cup", "radius_mm": 8 } }] }
    `
  model = sketches.with_program(wheel)
  picture = viewer.show(model)
  (plan, numbers) = (plan_of(picture, model), picture.all("class", "number outlined"))
  expect numbers.map(text => text.text) == model.cars.map(car => car.number)
  for ms in picture.moments() {
    for index, body in model.at(ms).cars {
      pose = picture.pose(numbers[index], ms)
      expect is_near(pose.origin, plan.ahead(body, 0.0), 0.2)
      expect pose.degrees == 0.0 and pose.size == 1.0 and -13.0 < numbers[index].number("y") < -9.0
    }
  }

  classes = picture.elements.map(element => element.get("class"))
  expect classes.find("number outlined") is some(first)
    and not classes[first..].any(class => ["seat", "column", "arm", "trail"].has(class))
  expect picture.elements.first_where(element => element.tag == "style") is some(style)
    and style.text.contains(".outlined \{ font-size: 12px; fill: #fff; stroke: #11162a;")
}

fn with_post(model: Ride, x_mm: Int, y_mm: Int, radius_mm: Int) -> Ride {
  var changed = model.design
  changed.posts.push(design.Post {
    name: "mast",
    x_mm: design.Thousandths.units(1000 * x_mm),
    y_mm: design.Thousandths.units(1000 * y_mm),
    radius_mm: design.Thousandths.units(1000 * radius_mm),
  })

  ride.build(changed)
}

fn out_of_view_notes(picture: Picture) -> List<Text> {
  picture.elements.map(element => element.text).filter(text => text.ends_with("out of view."))
}

test "a distant post is out of view, and leaves the ride at half its size" {
  model = with_post(sketches.fenced(), 3000, 500, 10)
  picture = viewer.show(model)
  expect (2.0 * 330.0 * plan_of(picture, model).pixels_per_mm).is_near(286.0, 0.3)
  expect out_of_view_notes(picture) == ["1 part is out of view."]
  expect picture.all("class", "post-name outlined").map(name => name.text)
    == ["canopy pole", "ticket booth"]
}

// How far a wheel extends from its hub with every arm stretched out, straight from the ride file.
fn plain_reach(wheel: design.Wheel) -> F64 {
  var reach = wheel.column_radius_mm.map(mm => F64(mm)) else 0.0
  for arm in wheel.arms {
    var beyond = F64(arm.width_mm) / 2.0
    if arm.car is some(car) { beyond = max(beyond, F64(car.radius_mm)) }
    if arm.wheel is some(carried) { beyond = max(beyond, plain_reach(carried)) }
    reach = max(reach, F64(arm.length_mm) + beyond)
  }

  reach
}

fn is_cut_at_deck(picture: Picture, element: viewer.Element) -> Bool {
  element.get("clip-path") == "url(#view)"
    or (element.parent is some(parent) and is_cut_at_deck(picture, picture.elements[parent]))
}

type PostPlace = Int where -1500 <= it <= 1500
type PostRadius = Int where 1 <= it <= 1500

test "the view is at most twice the ride's reach, and each post or fence is shown or counted" (
  drawn: Furnished,
  x: PostPlace,
  y: PostPlace,
  radius: PostRadius,
) {
  model = with_post(drawn.build(), x, y, radius)
  if model.cars.size > 4 { return }
  picture = viewer.show(model)
  view_mm = min(2.0 * plain_reach(model.design.wheel), film.shoot(model).farthest_mm())
  expect plan_of(picture, model).pixels_per_mm.is_near(286.0 / view_mm, 0.0003)

  deck_mm = view_mm * picture.only("class", "deck").number("r") / 286.0
  posts = model.design.posts.filter(
    post => F64(post.x_mm).hypot(F64(post.y_mm)) - F64(post.radius_mm) < deck_mm
  )
  expect picture.all("class", "post").size == posts.size
  names = picture.all("class", "post-name outlined")
  expect names.map(name => name.text) == posts.map(post => "{post.name}")

  var hidden = model.design.posts.size - posts.size
  if model.design.fence_radius_mm is some(mm) {
    expect picture.all("class", "fence").is_empty() == (F64(mm) >= deck_mm)
    if F64(mm) >= deck_mm { hidden += 1 }
  }

  expect out_of_view_notes(picture).join("") == match hidden {
    0 => ""
    1 => "1 part is out of view."
    else => "{hidden} parts are out of view."
  }

  for circle in picture.all("class", "post") + picture.all("class", "fence") {
    expect is_cut_at_deck(picture, circle)
  }
}

test "a post that's partly cut off has its name by what's left of it" {
  (x, y, radius, name_at) = each(
    (3000, 0, 2300, vec2(320.7, 29.3)),
    (0, 780, 10, vec2(0.0, -287.7)),
    (0, 0, 5000, vec2(0.0, 0.0)),
  )

  model = with_post(sketches.fenced(), x, y, radius)
  picture = viewer.show(model)
  name = picture.pose(picture.all("class", "post-name outlined")[2], 0).origin
  expect is_near(name - plan_of(picture, model).middle, name_at, 0.2)
  expect out_of_view_notes(picture) == []
}

test "parts that are out of view are still checked" {
  far = with_post(sketches.fenced(), 3000, 0, 10).design
  model = ride.build(design.Design { ..far, fence_radius_mm: 800, clearance_mm: 2661 })
  survey = clearance.survey(model, 10)
  near = survey.having(:near_miss).map(approach => model.parts[approach.second].name)
  expect near.has("mast") and near.has("fence")
  expect out_of_view_notes(viewer.show(model)) == ["2 parts are out of view."]
}
