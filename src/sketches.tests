// Small rides for tests, from generated values or from a wheel's JSON.
import random
import ./design
import ./examples
import ./ride { Ride }

type Rpm = Int where -40 <= it <= 40
type Few = Int where 1 <= it <= 3
type ArmLength = Int where 0 <= it <= 200

pub data Level {
  turns: Rpm,
  minutes: Few,
  limit: Few,
  wait_s: Few,
  repeat: Few,
  stops_anywhere: Bool,
  length_mm: ArmLength,
  has_spare_car: Bool,
}

// Wheels on wheels, from the middle outward.
pub data Sketch {
  main: Level,
  second: Level?,
  third: Level?,
  start_s: Few,
  cruise_s: Few,
  stop_s: Few,
}

const car = `
  "car": {
    "name": "car", "radius_mm": 20, "seats": [{ "out_mm": 9, "left_mm": -5, "facing_deg": 70 }]
  }
  `

fn Level.json(self, load: Str) -> Text {
  spare = if @has_spare_car { `, { "length_mm": 50, ` + car + " }" } else { "" }
  """
    "wheel": \{
      "name": "wheel", "rpm": "{@turns}/{@minutes}", "braking_limit": {@limit * 3}, "angle_deg": 10,
      "wait_s": {@wait_s - 1}, "repeat": {@repeat},
      "loading_positions": {if @stops_anywhere { @repeat } else { 1 }},
      "arms": [\{ "length_mm": {@length_mm}, {load} }{spare}]
    }
    """
}

pub fn Sketch.build(self) -> Ride {
  var load: Text = car
  if @third is some(level) { load = level.json(load) }
  if @second is some(level) { load = level.json(load) }
  with_program(@main.json(load), @start_s, @cruise_s - 1, @stop_s)
}

// The same ride, with another start time, and another limit on its main wheel.
pub fn with_ramps(model: Ride, start_ms: Int, braking_limit: design.BrakingLimit) -> Ride {
  var changed = model.design
  changed.program.start_s = design.Thousandths.units(start_ms)
  changed.wheel.braking_limit = braking_limit
  ride.build(changed)
}

type Power = Int where 0 <= it <= 6

// A ride whose ramps last anything from microseconds to seconds.
pub data Abrupt { sketch: Sketch, start: Power, braking: Power }

pub fn Abrupt.build(self) -> Ride {
  limit = design.Thousandths.units(10.pow(@braking + 3))
  with_ramps(@sketch.build(), start_ms: 4.pow(@start), braking_limit: limit)
}

// A drawn ride with unlike wheels side by side, many arms of length 0, and any of the other parts.
pub data Furnished { seed: u32 }

pub fn Furnished.build(self) -> Ride {
  var rng = random.new(@seed), posts = List<Text>()
  for post in 0..rng.below(3) {
    (x, y, radius) = (rng.below(601) - 300, rng.below(601) - 300, 1 + rng.below(30))
    posts.push("""
      \{ "name": "post {9 - post}", "x_mm": {x}, "y_mm": {y}, "radius_mm": {radius} }
      """)
  }

  fence = maybe_length(edit rng, "fence_radius_mm", 500)
  with_program("\"posts\": [{posts.join(", ")}], {fence} {any_wheel(edit rng, 2)}", 1, 1, 1)
}

// Half the time, it's left out.
fn maybe_length(edit rng: random.Rng, field: Str, most_mm: Int) -> Text {
  if rng.below(2) == 0 { return "" }
  "\"{field}\": {design.Thousandths.units(1 + rng.below(1000 * most_mm))},"
}

fn any_wheel(edit rng: random.Rng, levels: Int) -> Text {
  var arms = List<Text>()
  count = 1 + rng.below(2)
  for _ in 0..count {
    length = if rng.below(3) == 0 { 0 } else { rng.below(200) }
    load: Text = if levels > 0 and rng.below(3) > 0 { any_wheel(edit rng, levels - 1) } else { car }
    arms.push("\{ \"length_mm\": {length}, {maybe_length(edit rng, "width_mm", 60)} {load} }")
  }

  """
    "wheel": \{
      "name": "wheel", "rpm": {10 * (rng.below(7) - 3)}, "braking_limit": 60,
      "angle_deg": {rng.below(360)}, "repeat": {if count == 1 { 1 + rng.below(3) } else { 1 }},
      {maybe_length(edit rng, "column_radius_mm", 40)} "arms": [{arms.join(", ")}]
    }
    """
}

// Moon circles 100 mm from the middle. At 3 s, 7 s and 11 s it passes Lodge, a car that stands
// still 150 mm out, and they just touch if Lodge's radius is 30 mm.
pub fn flyby(lodge_radius: Str, more_arms: Str = "") -> Ride {
  wheel = `
    "wheel": { "name": "main", "rpm": 0, "braking_limit": 50, "arms": [
      { "length_mm": 150, "car": { "name": "Lodge", "radius_mm": RADIUS } },
      { "length_mm": 0, "wheel": { "name": "orbit", "rpm": 15, "braking_limit": 50, "arms": [
        { "length_mm": 100, "car": { "name": "Moon", "radius_mm": 20 } }
      ] } }
      MORE_ARMS
    ] }
    `
  with_program(wheel.replace("RADIUS", lodge_radius).replace("MORE_ARMS", more_arms))
}

// Twelve cars in a ring, whose neighbors' middles are 51.764 mm apart.
pub fn ring(radius: Str) -> Ride {
  wheel = `
    "wheel": { "name": "main", "rpm": 6, "braking_limit": 9, "repeat": 12,
      "arms": [{ "length_mm": 100, "car": { "name": "Car", "radius_mm": RADIUS } }] }
    `
  with_program(wheel.replace("RADIUS", radius))
}

// Unlike wheels side by side, with cars of three sizes, one clash and three near misses.
pub fn crowded() -> Ride { ride.build(design.parse(examples.crowded)) }

// A ride with every kind of part, and room for them all.
pub fn fenced() -> Ride { ride.build(design.parse(examples.fenced)) }

// The crowded ride, with its strongest force anywhere from 0.00001 g to 6,000 g. `power` is up
// to 29.
pub fn crowded_at_scale(power: Int) -> Ride {
  var changed = design.parse(examples.crowded)
  changed.scale = design.Thousandths.units(2.pow(power))
  ride.build(changed)
}

// `members` is the design's "wheel", and any others apart from its name and program.
pub fn with_program(members: Str, start_s: Int = 2, cruise_s: Int = 10, stop_s: Int = 2) -> Ride {
  program = """
    "program": \{ "start_s": {start_s}, "cruise_s": {cruise_s}, "stop_s": {stop_s} }
    """
  ride.build(design.parse("\{ \"name\": \"test\", {program}, {members} }"))
}
