// Charts of the whole ride, with a line that moves along them as the animation plays.
import markup
import math { tau }
import vectors { vec2 }
import ../assembly { Seat }
import ../clearance { Survey }
import ../forces
import ../motion { Point }
import ../report
import ./animation { Placement, number }
import ./film { Film }
import ./label { Room, Style }

const width = 440.0
const height = 76.0

// Along a chart, ticks and their labels are at most this far apart.
const tick_spacing = 30.0
const label_spacing = 150.0

// An entry in the key is a sample of the line, and then the wheel's name.
const swatch_width = 22.0
const name_x = 28.0
const name_gap = 12.0

data Pen { color: Str, dashes: Str = "none" }

const force_pen = Pen { color: "#8ff5e0" }

// One for each wheel that's charted. Twelve colors alone would be hard to tell apart.
const pens = [
  Pen { color: "#e2c07e" },
  Pen { color: "#c08cf0" },
  Pen { color: "#6fd0a0" },
  Pen { color: "#6fa8f0" },
  Pen { color: "#f09a5c" },
  Pen { color: "#ef6f7b" },
  Pen { color: "#f4f4f4", dashes: "9 4" },
  Pen { color: "#2ee6f0", dashes: "9 4" },
  Pen { color: "#ff5ce1", dashes: "9 4" },
  Pen { color: "#e4f03c", dashes: "2 3" },
  Pen { color: "#3fd03f", dashes: "2 3" },
  Pen { color: "#ff5a36", dashes: "2 3" },
]

// Each wheel's speed on its arm, whichever way it turns.
pub fn wheel_speeds(film: Film) -> Html {
  plan = film.ride.schedule
  drives = plan.drives.first_items(pens.size)
  top_rpm = drives.map(drive => drive.run.speed.rpm().abs()).max() else panic("a ride has a wheel")
  var lines: Html = "", dots: Html = ""
  for index, drive in drives {
    rpm = List.filled_by(film.timeline.frames, frame => {
      time = motion.seconds(frame * film.timeline.frame_ms)
      motion.turning(drive, plan.end_ms, time).speed.abs() * 60.0 / tau
    })

    points = plot(rpm, top_rpm)
    lines.add(line(points, pens[index]))

    // Wheels that turn alike hide each other's lines, so each has a dot at a time of its own.
    at = points[plan.end_ms * (index + 1) / (drives.size + 1) / film.timeline.frame_ms]
    dots.add(dot(at, pens[index]))
  }

  chart(film, "Wheel speeds", "{number(top_rpm, 3)} rpm", "{lines}{dots}")
}

// The rows of the speed chart's key. It has as many columns as its widest name allows.
pub fn speed_key(film: Film) -> List<Html> {
  all = film.ride.schedule.drives
  drives = all.first_items(pens.size)
  widest =
    drives.map(drive => Style.plain.width_of(drive.name)).max() else panic("a ride has a wheel")
  column_width = name_x + widest + name_gap
  columns = (width / column_width).to_int_clamped(1)

  var rows: List<Html> = List.filled(drives.size.ceil_div(columns), "")
  for index, drive in drives {
    x = number(column_width * F64(index % columns))
    rows[index / columns].add(
      "<g transform='translate({x},0)'>{key_entry(drive.name, pens[index])}</g>"
    )
  }

  if all.size > drives.size {
    left_out = (all.size - drives.size).with_noun("more wheel is", "more wheels are")
    rows.push("<text class='note'>{left_out} left out.</text>")
  }

  rows
}

fn key_entry(name: Str, pen: Pen) -> Html {
  text: Html = "<text><tspan fill='{pen.color}'>{name}</tspan></text>"
  """
    <path d='M0,-4H{swatch_width}' class='swatch' stroke='{pen.color}' stroke-dasharray='{pen.dashes}'/>
    {Room { x: name_x, width: width - name_x }.fit(text, Style.plain.width_of(name))}
    """
}

// The force on one rider, above a strip that marks when any parts are too close.
pub fn rider_force(film: Film, survey: Survey, rider: Seat, strongest_g: F64) -> Html {
  g = film.seat_track(rider).map(body => forces.felt(film.ride, body).length())
  content: Html = "{line(plot(g, strongest_g), force_pen)}{spell_marks(film, survey)}"
  chart(film, "Force on this rider", "{report.rounded(strongest_g)} g", content)
}

// Clashes come last, so that a near miss can't cover one.
fn spell_marks(film: Film, survey: Survey) -> Html {
  var near_misses = "", clashes = ""
  for approach in survey.approaches {
    for spell in approach.spells {
      edit marks = if survey.verdict_on(spell) is :clash { clashes } else { near_misses }
      marks.add("M{x_at(film, spell.from_ms)},{height + 8.0}H{x_at(film, spell.to_ms)}")
    }
  }

  "<path d='{near_misses}' class='mark near-miss'/><path d='{clashes}' class='mark clash'/>"
}

fn x_at(film: Film, ms: Int) -> Text { number(width * F64(ms) / F64(film.timeline.duration_ms())) }

// One value for each frame. `top` is at the top of the chart.
fn plot(values: [F64], top: F64) -> List<Point> {
  List.filled_by(values.size, frame => {
    share = if top > 0.0 { values[frame] / top } else { 0.0 }
    vec2(width * F64(frame) / F64(values.size - 1), height * (1.0 - share))
  })
}

fn line(points: [Point], pen: Pen) -> Html {
  """
    <polyline points='{points.map(animation.coordinates).join(" ")}'
      class='line' stroke='{pen.color}' stroke-dasharray='{pen.dashes}'/>

    """
}

fn dot(at: Point, pen: Pen) -> Html {
  "<circle cx='{number(at.x)}' cy='{number(at.y)}' r='3.5' class='dot' fill='{pen.color}'/>"
}

// The marks stop where the ride does, and leave out the closing rest.
fn time_axis(film: Film) -> Html {
  end_ms = film.ride.schedule.end_ms
  var ticks = "", labels: Html = ""
  for ms in 0..=end_ms by round_step_ms(film, tick_spacing) {
    ticks.add("M{x_at(film, ms)},{height}V{height + 4.0}")
  }

  for ms in 0..=end_ms by round_step_ms(film, label_spacing) {
    x = x_at(film, ms)
    ticks.add("M{x},0V{height + 11.0}")
    labels.add("<text x='{x}' y='{height + 23.0}' class='time'>{report.thousandths(ms)} s</text>")
  }

  "<path d='{ticks}' class='ticks'/>{labels}"
}

fn round_step_ms(film: Film, pixels: F64) -> Int {
  ms = (F64(film.timeline.duration_ms()) * pixels / width).to_int() else panic("it's on the chart")
  label.round_number(ms)
}

// The cruise has a lighter background than the start and the slowdown.
fn chart(film: Film, title: Str, top: Str, content: Html) -> Html {
  plan = film.ride.schedule
  (from, to) = (x_at(film, plan.cruise_from_ms), x_at(film, plan.slowdown_from_ms))
  sweep = List.filled_by(film.timeline.frames, frame => {
    Placement { at: vec2(width * F64(frame) / F64(film.timeline.frames - 1), 0.0) }
  })

  """
    <text y='-10' class='heading'>{title}</text>
    <text x='{width}' y='-10' text-anchor='end'>0 to {top}</text>
    <rect width='{width}' height='{height}' class='chart'/>
    <path d='M{from},0H{to}V{height}H{from}Z' class='cruise'/>
    {time_axis(film)}{content}
    {film.timeline.move(sweep, "<path d='M0,0V{height}' class='playhead'/>")}
    """
}
