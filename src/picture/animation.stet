// SVG's own animation elements, which play without scripts.
//
// An Html template refuses data in an animation's `values`, so this module writes those itself.
// That's safe because it takes only numbers and literals, and it has to stay that way.
import markup
import ../motion { Point }

// Frames are evenly spaced, and the animation starts again after the last.
pub data Timeline { frame_ms: Int, frames: Int } where frame_ms >= 1, frames >= 2

// Where something is on the page. Degrees are clockwise, and may go past 360.
pub data Placement { at: Point, degrees: F64 = 0.0, size: F64 = 1.0 }

pub fn number(value: F64, places: Int = 1) -> Text { "{value.round_to(places) + 0.0}" }

pub fn coordinates(point: Point) -> Text { "{number(point.x)},{number(point.y)}" }

pub fn Timeline.duration_ms(self) -> Int { (@frames - 1) * @frame_ms }

fn Timeline.looping(self) -> Text { "dur='{@duration_ms()}ms' repeatCount='indefinite'" }

// Moves `content` through one placement for each frame. A viewer that can't animate shows the
// first.
pub fn Timeline.move(self, placements: [Placement], content: Html) -> Html {
  require placements.size == @frames

  transform(placements, @looping(), content)
}

// Shows a changing choice of numbered drawings, each moving along its own track. It jumps from one
// track to another as the choice changes. `tracks[id]` has one placement for each frame.
pub fn Timeline.relay(self, prefix: Literal, choices: [Int?], tracks: [List<Placement>]) -> Html {
  require choices.size == @frames

  var keys = List<(Int, Placement)>()
  for frame in 0..@frames - 1 {
    id = choices[frame] else continue
    if frame == 0 or choices[frame - 1] != id { keys.push((frame, tracks[id][frame])) }
    keys.push((frame + 1, tracks[id][frame + 1]))
  }

  // The keys have to span the whole animation, even where nothing is shown.
  (first_frame, first) = keys.first() else return ""
  (last_frame, last) = keys[keys.size - 1]
  if first_frame > 0 { keys.insert(0, (0, first)) }
  if last_frame < @frames - 1 { keys.push((@frames - 1, last)) }

  timing = "{@looping()} keyTimes='{keys.map(key => @key_time(key.0)).join(";")}'"
  transform(keys.map(key => key.1), timing, @switch(prefix, choices))
}

// It's never late for its frame, and is under a millisecond early, however long the animation is.
fn Timeline.key_time(self, frame: Int) -> Text {
  places = max("{@duration_ms()}".size, 6)
  parts = 10.pow(places)
  number(F64(frame * parts / (@frames - 1)) / F64(parts), places)
}

fn transform(placements: [Placement], timing: Str, content: Html) -> Html {
  tracks: List<(Str, Str, List<Text>)> = [
    ("translate", "0,0", placements.map(placement => coordinates(placement.at))),
    ("rotate", "0", placements.map(placement => number(placement.degrees))),
    ("scale", "1", placements.map(placement => number(placement.size, 3))),
  ]

  var at_first = "", animations = ""
  for (kind, neutral, values) in tracks {
    if values.all(value => value == neutral) { continue }
    combining = if at_first.is_empty() { "replace" } else { "sum" }
    at_first.add("{kind}({values[0]})")
    animations.add("<animateTransform attributeName='transform' type='{kind}' ")
    animations.add("additive='{combining}' {timing} values='{values.join(";")}'/>\n")
  }

  "<g transform='{at_first}'>{markup.any_html(animations)}{content}</g>\n"
}

// Slides an attribute of the surrounding element through one value for each frame.
pub fn Timeline.slide(self, attribute: Literal, values: [F64]) -> Html {
  require values.size == @frames

  joined = values.map(value => number(value)).join(";")
  markup.any_html("<animate attributeName='{attribute}' {@looping()} values='{joined}'/>")
}

// Shows one of several numbered drawings in each frame, such as #alert2, or else nothing. The
// drawings mustn't be animated themselves, since Chromium shows one unanimated just after a switch.
pub fn Timeline.switch(self, prefix: Literal, choices: [Int?]) -> Html {
  require choices.size == @frames

  if choices.all(choice => choice is none) { return "" }
  var links = List<Text>(), times = List<Text>()
  for frame, choice in choices {
    if frame > 0 and choice == choices[frame - 1] { continue }
    links.push(if choice is some(id) { "#{prefix}{id}" } else { "#nothing" })
    times.push(@key_time(frame))
  }

  steps = "calcMode='discrete' values='{links.join(";")}' keyTimes='{times.join(";")}'"
  markup.any_html(
    "<use href='{links[0]}'><animate attributeName='href' {@looping()} {steps}/></use>\n"
  )
}
