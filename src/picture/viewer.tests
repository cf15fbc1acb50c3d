// Plays a finished page as a browser would, so that tests can ask where things are drawn. It knows
// only the parts of SVG that the page uses, and shares no code with what draws it.
import vectors { vec2 }
import ../assembly { Seat }
import ../clearance
import ../forces
import ../motion { Point }
import ../ride { Ride }
import ./page

// Where an element's own axes are on the page. Degrees are clockwise, since y points down.
pub data Pose { origin: Point, degrees: F64 = 0.0, size: F64 = 1.0 }

pub fn Pose.point(self, x: F64, y: F64) -> Point {
  (cos, sin) = (@degrees.to_radians().cos(), @degrees.to_radians().sin())
  @origin + vec2(x * cos - y * sin, x * sin + y * cos).scale(@size)
}

fn Pose.then(self, kind: Str, amounts: [F64]) -> Pose {
  match kind {
    "translate" => Pose { ..self, origin: @point(amounts[0], amounts[1]) }
    "rotate" => Pose { ..self, degrees: @degrees + amounts[0] }
    "scale" => Pose { ..self, size: @size * amounts[0] }
    else => panic("an unknown transform")
  }
}

// An <animate> or an <animateTransform>. Its times are in milliseconds.
pub data Track { kind: Text, replaces: Bool, times: List<F64>, values: List<Text> }

fn Track.key_before(self, ms: Int) -> Int { @times.partition_point(time => time <= F64(ms)) - 1 }

pub fn Track.amounts(self, ms: Int) -> List<F64> {
  key = @key_before(ms)
  from = numbers(@values[key])
  if key == @values.size - 1 { return from }
  to = numbers(@values[key + 1])
  share = (F64(ms) - @times[key]) / (@times[key + 1] - @times[key])
  List.filled_by(from.size, at => from[at] + (to[at] - from[at]) * share)
}

pub data Element {
  tag: Text,
  attributes: Map<Text, Text>,
  text: Text,
  parent: Int?,
  tracks: List<Track> = [],
}

pub fn Element.get(self, name: Str) -> Text { @attributes.get(name) else "" }

pub fn Element.number(self, name: Str) -> F64 { @get(name).to_float() else panic("not a number") }

// What a <use> shows at this time.
pub fn Element.link(self, ms: Int) -> Text {
  track = @tracks.first_where(each => each.kind == "href") else return @get("href")
  track.values[track.key_before(ms)]
}

// The numbers in a list or a path, such as "M0,0L3,-4".
pub fn numbers(text: Str) -> List<F64> {
  text.split_in(separators).filter_map(part => part.to_float())
}

// Reads a time such as "10.05 s".
pub fn milliseconds(text: Str) -> Int {
  seconds = text.strip_suffix(" s")?.to_float() else panic("not a time")
  (seconds * 1000.0).round().to_int() else panic("not a time")
}

const separators = ascii_set(" ,MLHVZ")

pub fn points(text: Str) -> List<Point> {
  all = numbers(text)
  List.filled_by(all.size / 2, at => vec2(all[2 * at], all[2 * at + 1]))
}

// The elements are in the order in which they're painted.
pub data Picture { elements: List<Element>, duration_ms: Int, frame_ms: Int }

// The picture, with the inset seen from the first seat.
pub fn show(model: Ride) -> Picture { show_from(model, model.seats[0]) }

pub fn show_from(model: Ride, rider: Seat) -> Picture {
  parse(page.draw(model, clearance.survey(model, 10), forces.peaks(model, 10), rider))
}

pub fn parse(svg: Str) -> Picture {
  var picture = Picture { elements: [], duration_ms: 0, frame_ms: 0 }, open = List<Int>()
  for piece in svg.split('<') {
    (tag, some(text)) = piece.cut('>') else continue
    if tag.starts_with("/") { _ = open.pop() }
    if tag.starts_with("/") or tag.starts_with("!") { continue }
    element = read_element(tag, text, open.last())
    if element.tag.starts_with("animate") {
      picture.animate(element)
    } else {
      if not tag.ends_with("/") { open.push(picture.elements.size) }
      picture.elements.push(element)
    }
  }

  picture
}

fn read_element(tag: Str, text: Str, parent: Int?) -> Element {
  parts = tag.split_in(quotes).list()
  var attributes = Map<Text, Text>()
  for at in 1..parts.size by 2 {
    name = parts[at - 1].words().last() else panic("an attribute has a name")
    attributes[name.trim_suffix("=")] = parts[at]
  }

  Element { tag: tag.words().first() else "", attributes, text, parent }
}

const quotes = ascii_set("'\"")

fn Picture.animate(edit self, animation: Element) {
  duration_ms = animation.get("dur").trim_suffix("ms").to_int() else panic("not a duration")
  expect @duration_ms == 0 or @duration_ms == duration_ms
  @duration_ms = duration_ms

  values: List<Text> = animation.get("values").split(';').map(value => "{value}")
  var shares = animation.get("keyTimes").split(';').filter_map(time => time.to_float())
  if shares.is_empty() {
    shares = List.filled_by(values.size, at => F64(at) / F64(values.size - 1))
    @frame_ms = duration_ms / (values.size - 1)
  }

  owner = animation.parent else panic("an animation is inside what it animates")
  @elements[owner].tracks.push(Track {
    kind: animation.get(if animation.tag == "animate" { "attributeName" } else { "type" }),
    replaces: animation.get("additive") != "sum",
    // Even an hour's key times have only seven places, so any more are noise from multiplying.
    times: shares.map(share => (share * F64(duration_ms)).round_to(7)),
    values,
  })
}

// The times of every seventh frame, which is enough to see each wheel at many angles.
pub fn Picture.moments(self) -> List<Int> {
  List.filled_by(@duration_ms / @frame_ms / 7, at => at * 7 * @frame_ms)
}

pub fn Picture.all(self, attribute: Str, value: Str) -> List<Element> {
  @elements.filter(element => element.attributes.get(attribute) is some(found) and found == value)
}

pub fn Picture.only(self, attribute: Str, value: Str) -> Element {
  [element] = @all(attribute, value) else panic("there should be just one such element")
  element
}

pub fn Picture.pose(self, element: Element, ms: Int) -> Pose {
  outer = if element.parent is some(parent) {
    @pose(@elements[parent], ms)
  } else {
    Pose { origin: vec2(0.0, 0.0) }
  }

  var pose = outer
  for step in element.get("transform").split(')') {
    if step.cut('(') is (kind, some(amounts)) { pose = pose.then(kind, numbers(amounts)) }
  }

  for track in element.tracks {
    if track.kind == "href" or track.kind == "stroke-dashoffset" { continue }
    pose = (if track.replaces { outer } else { pose }).then(track.kind, track.amounts(ms))
  }

  pose
}

// The force that the legend gives for an arrow of full size.
pub fn Picture.legend_g(self) -> F64 {
  at = @elements.find_where(element => element.get("href") == "#arrow" and element.get("x") != "")
    else panic("the legend has an arrow")
  @elements[at + 1].text.trim_suffix(" g").to_float() else panic("the arrow has a label")
}
