// Lays the picture's parts out on one SVG page.
import markup
import ../assembly { Seat }
import ../clearance { Survey, Verdict }
import ../forces { Peak }
import ../report
import ../ride { Ride }
import ./alert
import ./charts
import ./clock
import ./film { Film }
import ./inset
import ./label { Room, Style }
import ./missed_peak
import ./overhead

const artwork: Html = embed "artwork.html"
const scenery: Html = embed "scenery.html"

const most_findings = 6  // The page lists this many pairs of parts, and counts the rest.
const row_height = 20.0

// The page grows taller if its right side needs the room.
const page_width = 1280.0
const least_height = 800.0

// Where each side of the page begins, and how wide its text may be.
data Side { x: F64, width: F64 }

const left = Side { x: 32.0, width: 760.0 }
const right = Side { x: 810.0, width: 460.0 }
const inset_x = right.x + inset.half_width  // The inset is drawn about its middle.

// How far down the page each thing below the inset is, and how tall that makes the page.
data Layout { forces_y: F64, warning_y: F64, speeds_y: F64, key_y: F64, notes_y: F64, height: F64 }

// Each is placed by the one above it, so a warning or a longer key moves the rest down.
fn lay_out(has_warning: Bool, key_rows: Int, note_rows: Int) -> Layout {
  forces_y = 376.0
  warning_y = forces_y + 119.0
  speeds_y = warning_y + 19.0 + if has_warning { row_height } else { 0.0 }
  key_y = speeds_y + 120.0
  notes_y = key_y + row_height * (F64(key_rows) + 0.5)
  height = max(notes_y + row_height * F64(note_rows), least_height)
  Layout { forces_y, warning_y, speeds_y, key_y, notes_y, height }
}

pub fn draw(ride: Ride, survey: Survey, peaks: [Peak], rider: Seat) -> Text {
  shot = film.shoot(ride)
  strongest_g = shot.strongest_g()
  missed = missed_peak.strongest(shot, peaks)
  (key, notes) = (charts.speed_key(shot), clearance_notes(ride, survey))
  layout = lay_out(missed is not none, key.size, notes.size)
  headings: List<Html> = [
    left.room(46.0).write(ride.design.name, :title),
    left.room(70.0).write(summary(ride), :plain),
    right.room(40.0).write("Rider's view from {rider.name}", :heading),
  ]

  warning = missed.map(peak => right.room(layout.warning_y).write(peak.warning(), :warning))
  page: Html = """
    <svg xmlns='http://www.w3.org/2000/svg' viewBox='0 0 {page_width} {layout.height}'>
    <title>{ride.design.name}</title>
    {artwork}{scenery}
    <rect width='{page_width}' height='{layout.height}' class='page'/>
    {headings}
    <g transform='translate(400,428)'>{overhead.draw(shot, survey, rider, strongest_g)}</g>
    {left.place(116.0, clock.draw(shot))}
    {legend(ride, strongest_g)}
    <g transform='translate({inset_x},204)'>{inset.draw(shot, rider, strongest_g)}</g>
    {right.place(layout.forces_y, charts.rider_force(shot, survey, rider, strongest_g))}
    {warning else ""}
    {right.place(layout.speeds_y, charts.wheel_speeds(shot))}
    {right.rows(layout.key_y, key)}{right.rows(layout.notes_y, notes)}
    </svg>

    """
  page.xml()
}

fn Side.room(self, y: F64) -> Room { Room { x: @x, y, width: @width } }

fn Side.place(self, y: F64, content: Html) -> Html {
  "<g transform='translate({@x},{y})'>{content}</g>"
}

fn Side.rows(self, top: F64, lines: [Html]) -> List<Html> {
  List.filled_by(lines.size, row => "{@place(top + row_height * F64(row), lines[row])}\n")
}

fn summary(ride: Ride) -> Text {
  length = "The ride lasts {report.thousandths(ride.schedule.end_ms)} s."
  time = ride.repeat_time() else return length
  "{length} Its cruising pattern repeats every {report.exact_seconds(time)}."
}

fn legend(ride: Ride, strongest_g: F64) -> Html {
  """
    <use href='#arrow' x='{left.x}' y='754'/>
    <text x='{left.x + 80.0}' y='759'>{report.rounded(strongest_g)} g</text>
    <text x='{left.x}' y='782'>Sideways force, {report.force_scale(ride)}</text>
    <use href='#alert{alert.disc_number(:near_miss)}' transform='translate(690,754)scale(7)'/>
    <text x='708' y='759'>near miss</text>
    <use href='#alert{alert.disc_number(:clash)}' transform='translate(690,777)scale(7)'/>
    <text x='708' y='782'>clash</text>
    """
}

table style(verdict: Verdict) -> Style {
  :clash     => :clash
  :near_miss => :near_miss
  :clear     => :note
}

// The warning comes first, since it qualifies the heading's counts.
fn clearance_notes(ride: Ride, survey: Survey) -> List<Html> {
  room = Room { width: right.width }
  var notes: List<Html> = [room.write(report.clearance_heading(survey), :heading)]
  if report.sampling_warning(ride, survey) is some(warning) {
    notes.push(room.write(report.sampling_note(ride, survey), :warning))
    notes.push(room.write(warning, :warning))
  }

  findings = report.findings(ride, survey)
  for finding in findings.first_items(most_findings) {
    notes.push(room.write(finding.text, style(finding.verdict)))
  }

  if findings.size > most_findings {
    notes.push(room.write(report.left_out_note(findings.size - most_findings), :note))
  }

  notes
}
