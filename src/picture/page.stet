// Lays the picture's parts out on one SVG page.
import markup
import ../assembly { Seat }
import ../clearance { Survey, Verdict }
import ../forces { Peak }
import ../report
import ../ride { Ride }
import ./alert
import ./charts
import ./clock
import ./film { Film }
import ./inset
import ./label { Room, Style }
import ./overhead

const artwork: Html = embed "artwork.html"
const scenery: Html = embed "scenery.html"

const most_findings = 6  // The page lists this many pairs of parts, and counts the rest.
const row_height = 20.0

// The page warns of a seat's peak if it's more than this many times what's drawn.
const peak_tolerance = 1.1

// The page grows taller than this if its right side needs the room.
const least_height = 800.0

// How wide text may be on the left of the page, and on the right.
const left_width = 760.0
const right_width = 460.0

pub fn draw(ride: Ride, survey: Survey, peaks: [Peak], rider: Seat) -> Text {
  shot = film.shoot(ride)
  strongest_g = shot.strongest_g()
  headings: List<Html> = [
    Room { x: 32.0, y: 46.0, width: left_width }.write(ride.design.name, :title),
    Room { x: 32.0, y: 70.0, width: left_width }.write(summary(ride), :plain),
    Room { x: 810.0, y: 40.0, width: right_width }.write(
      "Rider's view from {rider.name}",
      :heading,
    ),
  ]

  // A warning below the force chart moves the rest of the right side down.
  warning = missed_peak_warning(shot, peaks)
  speeds_y = if warning is none { 514.0 } else { 514.0 + row_height }
  key_y = speeds_y + 120.0
  (key, notes) = (charts.speed_key(shot), clearance_notes(ride, survey))
  notes_y = key_y + row_height * (F64(key.size) + 0.5)
  height = max(notes_y + row_height * F64(notes.size), least_height)
  page: Html = """
    <svg xmlns='http://www.w3.org/2000/svg' viewBox='0 0 1280 {height}'>
    <title>{ride.design.name}</title>
    {artwork}{scenery}
    <rect width='1280' height='{height}' class='page'/>
    {headings}
    <g transform='translate(400,428)'>{overhead.draw(shot, survey, rider, strongest_g)}</g>
    <g transform='translate(32,116)'>{clock.draw(shot)}</g>
    {legend(ride, strongest_g)}
    <g transform='translate(1030,204)'>{inset.draw(shot, rider, strongest_g)}</g>
    <g transform='translate(810,376)'>{charts.rider_force(shot, survey, rider, strongest_g)}</g>
    {warning else ""}
    <g transform='translate(810,{speeds_y})'>{charts.wheel_speeds(shot)}</g>
    {rows(key, key_y)}{rows(notes, notes_y)}
    </svg>

    """
  page.xml()
}

// Stacks lines of text on the right of the page.
fn rows(lines: [Html], top: F64) -> List<Html> {
  List.filled_by(lines.size, row => {
    "<g transform='translate(810,{top + row_height * F64(row)})'>{lines[row]}</g>\n"
  })
}

fn summary(ride: Ride) -> Text {
  length = "The ride lasts {report.thousandths(ride.schedule.end_ms)} s."
  time = ride.repeat_time() else return length
  "{length} Its cruising pattern repeats every {report.exact_seconds(time)}."
}

fn legend(ride: Ride, strongest_g: F64) -> Html {
  """
    <use href='#arrow' x='32' y='754'/>
    <text x='112' y='759'>{report.rounded(strongest_g)} g</text>
    <text x='32' y='782'>Sideways force, {report.force_scale(ride)}</text>
    <use href='#alert{alert.disc_number(:near_miss)}' transform='translate(690,754)scale(7)'/>
    <text x='708' y='759'>near miss</text>
    <use href='#alert{alert.disc_number(:clash)}' transform='translate(690,777)scale(7)'/>
    <text x='708' y='782'>clash</text>
    """
}

// Gives the strongest peak that the frames miss, on the first seat among those that print alike.
fn missed_peak_warning(shot: Film, peaks: [Peak]) -> Html? {
  var missed = List<(Text, Peak)>()
  for index, seat in shot.ride.seats {
    if peaks[index].is_above(peak_tolerance * shot.drawn_g(seat)) {
      missed.push((seat.name, peaks[index]))
    }
  }

  g = report.rounded(try missed.map(((_, peak)) => peak.g).max())
  (name, first) = try missed.first_where(((_, peak)) => report.rounded(peak.g) == g)
  text = "Too brief to draw: {g} g on {name} at {report.thousandths(first.at_ms)} s."
  Room { x: 810.0, y: 495.0, width: right_width }.write(text, :warning)
}

table style(verdict: Verdict) -> Style {
  :clash     => :clash
  :near_miss => :near_miss
  :clear     => :note
}

// The warning comes first, since it qualifies the heading's counts.
fn clearance_notes(ride: Ride, survey: Survey) -> List<Html> {
  room = Room { width: right_width }
  var notes: List<Html> = [room.write(report.clearance_heading(survey), :heading)]
  if report.sampling_warning(ride, survey) is some(warning) {
    notes.push(room.write(report.sampling_note(ride, survey), :warning))
    notes.push(room.write(warning, :warning))
  }

  findings = report.findings(ride, survey)
  for finding in findings.first_items(most_findings) {
    notes.push(room.write(finding.text, style(finding.verdict)))
  }

  if findings.size > most_findings {
    notes.push(room.write(report.left_out_note(findings.size - most_findings), :note))
  }

  notes
}
