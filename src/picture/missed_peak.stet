// A jolt can be over between two frames, and then the picture doesn't show how strong it is.
import ../forces { Peak }
import ../report
import ./film { Film }

// A seat's peak is missed if it's more than this many times its strongest force in any frame.
const tolerance = 1.1

pub data MissedPeak { seat_name: Text, peak: Peak }

// The strongest peak that the frames miss, on the first seat among those that print alike.
pub fn strongest(film: Film, peaks: [Peak]) -> MissedPeak? {
  var missed = List<MissedPeak>()
  for index, seat in film.ride.seats {
    if peaks[index].is_above(tolerance * film.drawn_g(seat)) {
      missed.push(MissedPeak { seat_name: seat.name, peak: peaks[index] })
    }
  }

  printed_g = report.rounded(try missed.map(each => each.peak.g).max())
  missed.first_where(each => report.rounded(each.peak.g) == printed_g)
}

pub fn MissedPeak.warning(self) -> Text {
  (g, seconds) = (report.rounded(@peak.g), report.thousandths(@peak.at_ms))
  "Too brief to draw: {g} g on {@seat_name} at {seconds} s."
}
