// Charts of the whole ride, with a line that moves along them as the animation plays.
import markup
import math { tau }
import vectors { vec2 }
import ../clearance { Survey }
import ../forces
import ../motion
import ../report
import ../ride { Seat }
import ./animation { Placement, number }
import ./film { Film }
import ./label { Room, Style }

const width = 440.0
const height = 76.0
const name_gap = 12.0

const line_colors: List<Text> = ["#e2c07e", "#c08cf0", "#6fd0a0", "#6fa8f0", "#f09a5c", "#ef6f7b"]

// Each wheel's speed on its arm, whichever way it turns.
pub fn wheel_speeds(film: Film) -> Html {
  plan = film.ride.schedule
  top_rpm =
    plan.drives.map(drive => drive.run.speed.rpm().abs()).max() else panic("a ride has a wheel")
  var lines: Html = "", names: Html = "", names_width = 0.0
  for index, drive in plan.drives {
    rpm = List.filled_by(film.timeline.frames, frame => {
      time = motion.seconds(frame * film.timeline.frame_ms)
      motion.turning(drive, plan.end_ms, time).speed.abs() * 60.0 / tau
    })

    color = line_colors[index % line_colors.size]
    lines.add(line(rpm, top_rpm, color))

    gap = if index == 0 { 0.0 } else { name_gap }
    names.add("<tspan dx='{gap}' fill='{color}'>{drive.name}</tspan>")
    names_width += gap + Style.plain.width_of(drive.name)
  }

  key = Room { y: height + 17.0, width }.fit("<text>{names}</text>", names_width)
  chart(film, "Wheel speeds", "{number(top_rpm, 3)} rpm", "{lines}{key}")
}

// The force on one rider, above a strip that marks when any cars are too close.
pub fn rider_force(film: Film, survey: Survey, rider: Seat, strongest_g: F64) -> Html {
  g = film.seat_track(rider).map(body => forces.felt(film.ride, body).length())
  content: Html = "{line(g, strongest_g, "#8ff5e0")}{spell_marks(film, survey)}"
  chart(film, "Force on this rider", "{report.rounded(strongest_g)} g", content)
}

// Clashes come last, so that a near miss can't cover one.
fn spell_marks(film: Film, survey: Survey) -> Html {
  var near_misses = "", clashes = ""
  for approach in survey.approaches {
    for spell in approach.spells {
      edit marks = if survey.is_clash(spell) { clashes } else { near_misses }
      marks.add("M{x_at(film, spell.from_ms)},{height + 8.0}H{x_at(film, spell.to_ms)}")
    }
  }

  "<path d='{near_misses}' class='mark near-miss'/><path d='{clashes}' class='mark clash'/>"
}

fn x_at(film: Film, ms: Int) -> Text { number(width * F64(ms) / F64(film.timeline.duration_ms())) }

// One value for each frame. `top` is at the top of the chart.
fn line(values: [F64], top: F64, color: Str) -> Html {
  points = List.filled_by(values.size, frame => {
    share = if top > 0.0 { values[frame] / top } else { 0.0 }
    animation.coordinates(vec2(width * F64(frame) / F64(values.size - 1), height * (1.0 - share)))
  })

  "<polyline points='{points.join(" ")}' class='line' stroke='{color}'/>\n"
}

// The cruise has a lighter background than the start and the slowdown.
fn chart(film: Film, title: Str, top: Str, content: Html) -> Html {
  plan = film.ride.schedule
  (from, to) = (x_at(film, plan.cruise_from_ms), x_at(film, plan.slowdown_from_ms))
  sweep = List.filled_by(film.timeline.frames, frame => {
    Placement { at: vec2(width * F64(frame) / F64(film.timeline.frames - 1), 0.0) }
  })

  """
    <text y='-10' class='heading'>{title}</text>
    <text x='{width}' y='-10' text-anchor='end'>0 to {top}</text>
    <rect width='{width}' height='{height}' class='chart'/>
    <path d='M{from},0H{to}V{height}H{from}Z' class='cruise'/>
    {content}
    {film.timeline.move(sweep, "<path d='M0,0V{height}' class='playhead'/>")}
    """
}
