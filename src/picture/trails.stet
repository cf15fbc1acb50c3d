// Each seat's whole path is faint, and the part that it has just covered is bright.
//
// That trail is a dash that slides along the path. Chromium adds up a path's length in 32-bit
// floats, which would put the dash ever farther from its seat. So a path is cut into stretches, and
// each is measured from its own start. A dash can't jump back to a start without sliding there, so
// two take turns, and each goes back while it's hidden.
import markup
import ../motion { Point }
import ./animation { Timeline, number }

const trail_length = 220.0

// A stretch ends once it has both of these. So it has either few steps or little length, and the
// rounding in its sum stays small.
const stretch_frames = 200
const stretch_length = 2000.0

// A dash is in place for this long before and after its turn, in case the viewer switches early or
// late.
const spare_frames = 4

// A seat's place in each frame, in pixels.
pub data Track { color: Text, places: List<Point> }

// It has the trail in the frames `from..to`, and its line runs through those in `first..end`.
data Stretch { first: Int, from: Int, to: Int, end: Int }

pub fn draw(timeline: Timeline, tracks: [Track]) -> Html {
  var faint: Html = "", bright: Html = "", first_id = 0
  for track in tracks {
    // These are rounded as they'll be written, so that the distances agree with the viewer's.
    points = track.places.map(place => place.map(n => n.round_to(1)))
    covered = distances(points)
    stretches = cut(covered)
    var lines: Html = ""
    for index, stretch in stretches {
      line = points[stretch.first..stretch.end].map(animation.coordinates).join(" ")
      lines.add("<polyline id='path{first_id + index}' points='{line}'/>\n")
    }

    dashes = List.filled_by(
      min(stretches.size, 2),
      turn => dash(timeline, covered, stretches, turn, first_id),
    )
    faint.add("<g class='path' stroke='{track.color}'>{lines}</g>\n")
    bright.add("<g class='trail' stroke='{track.color}'>{dashes}</g>\n")
    first_id += stretches.size
  }

  "{faint}{bright}"
}

// How far along the line each point is.
fn distances(points: [Point]) -> List<F64> {
  var covered: List<F64> = [0.0]
  for at in 1..points.size {
    covered.push(covered[at - 1] + (points[at] - points[at - 1]).length())
  }

  covered
}

fn cut(covered: [F64]) -> List<Stretch> {
  var stretches = List<Stretch>(), from = 0
  while from < covered.size {
    far_enough = covered.partition_point(distance => distance < covered[from] + stretch_length)
    to = min(max(far_enough, from + stretch_frames), covered.size)

    // The line begins early enough to hold the whole trail.
    tail = covered[max(from - spare_frames, 0)] - trail_length
    first = max(covered.partition_point(distance => distance <= tail) - 1, 0)
    stretches.push(Stretch { first, from, to, end: min(to + spare_frames + 1, covered.size) })
    from = to
  }

  stretches
}

// The dash that slides along every other stretch, beginning with the one at `turn`.
fn dash(
  timeline: Timeline,
  covered: [F64],
  stretches: [Stretch],
  turn: Int,
  first_id: Int,
) -> Html {
  var shown: List<Int?> = List.filled(timeline.frames, none)
  var offsets = List.filled(timeline.frames, 0.0), longest = 0.0
  for index in turn..stretches.size by 2 {
    Stretch { first, from, to, end } = stretches[index]
    longest = max(longest, covered[end - 1] - covered[first])
    for frame in from..to { shown[frame] = first_id + index }
    for frame in max(from - spare_frames, 0)..end {
      offsets[frame] = trail_length - (covered[frame] - covered[first])
    }
  }

  """
    <g stroke-dashoffset='{trail_length}'
      stroke-dasharray='{trail_length} {number(longest + 2.0 * trail_length)}'
      >{timeline.slide("stroke-dashoffset", offsets)}{timeline.switch("path", shown)}</g>

    """
}
