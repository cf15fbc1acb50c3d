// A running clock in seconds, to three places. Its origin is at the left of its baseline.
import markup
import ./film { Film }

const digit_width = 14
const point_width = 7
const decimal_places = 3

pub fn draw(film: Film) -> Html {
  readings = List.filled_by(film.timeline.frames, frame => reading_ms(film, frame))
  places = max("{film.ride.schedule.end_ms}".size, decimal_places + 1)

  // Text can't be animated, so each place switches among drawings of the ten digits.
  var face: Html = "", x = 0
  for place in reverse 0..places {
    digits = film.timeline.switch("digit", readings.map(ms => digit_at(ms, place)))
    face.add("<g transform='translate({x},0)' class='place'>{digits}</g>")
    x += digit_width
    if place == decimal_places {
      face.add("<text x='{x}' class='clock'>.</text>")
      x += point_width
    }
  }

  var drawings: Html = ""
  for digit in 0..10 {
    drawings.add("<text id='digit{digit}' class='clock'>{digit}</text>")
  }

  "<defs>{drawings}</defs>{face}<text x='{x + point_width}' class='clock'>s</text>"
}

// The ride may end partway through a frame, which then already shows the end.
fn reading_ms(film: Film, frame: Int) -> Int {
  (frame_ms, end_ms) = (film.timeline.frame_ms, film.ride.schedule.end_ms)
  if (frame + 1) * frame_ms > end_ms { end_ms } else { frame * frame_ms }
}

// Place 0 has the milliseconds. Leading zeros are left blank.
fn digit_at(ms: Int, place: Int) -> Int? {
  rest = ms / 10.pow(place)
  if rest == 0 and place > decimal_places { none } else { rest % 10 }
}
