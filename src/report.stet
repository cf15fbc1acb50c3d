// The findings, as text.
import ./design { Design }
import ./repeat

pub fn text(design: Design) -> Text { "{design.name}\n\n{cruise_section(design)}" }

fn cruise_section(design: Design) -> Text {
  wheels = design.wheel.family()
  time = repeat.repeat_time(wheels.map(wheel => wheel.rpm)) else return "Cruise: no wheel turns.\n"
  var section = "Cruise: the pattern repeats every {exact_seconds(time)}.\n"
  for wheel in wheels {
    turns = repeat.turns_in(time, wheel.rpm)
    noun = if turns.text() == "1" { "turn" } else { "turns" }
    section.add("  {wheel.name}: {wheel.rpm} rpm, {turns} {noun} in that time\n")
  }

  section
}

// Adds a rounded decimal to a time that isn't a whole number.
pub fn exact_seconds(time: repeat.Fraction) -> Text {
  if not time.is_integer() and time.to_float() is some(seconds) {
    return "{time} s (about {seconds.to_fixed(3)} s)"
  }

  "{time} s"
}
