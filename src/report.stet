// The findings, as text.
import ./design { Design, Thousandths }
import ./repeat
import ./ride { Ride }
import ./schedule { Drive, Schedule }

pub fn text(ride: Ride) -> Text {
  counts = "{ride.cars.size.with_noun("car", "cars")}, {ride.seats.size.with_noun("seat", "seats")}"
  sections: List<Text> = [
    "{ride.design.name}: {counts}\n",
    cruise_section(ride.design),
    slowdown_section(ride.design, ride.schedule),
  ]

  sections.join("\n")
}

// A count of thousandths, such as milliseconds, in whole units.
pub fn thousandths(count: Int) -> Text { Thousandths.units(count).text().without_trailing_zeros() }

fn cruise_section(design: Design) -> Text {
  wheels = design.wheel.family()
  time = repeat.repeat_time(wheels.map(wheel => wheel.rpm)) else return "Cruise: no wheel turns.\n"
  var section = "Cruise: the pattern repeats every {exact_seconds(time)}.\n"
  for wheel in wheels {
    turns = repeat.turns_in(time, wheel.rpm)
    noun = if turns.text() == "1" { "turn" } else { "turns" }
    section.add("  {wheel.name}: {wheel.rpm} rpm, {turns} {noun} in that time\n")
  }

  section
}

// Adds a rounded decimal to a time that isn't a whole number.
pub fn exact_seconds(time: repeat.Fraction) -> Text {
  if not time.is_integer() and time.to_float() is some(seconds) {
    return "{time} s (about {seconds.to_fixed(3)} s)"
  }

  "{time} s"
}

fn slowdown_section(design: Design, schedule: Schedule) -> Text {
  (from, end) = (schedule.slowdown_from_ms, schedule.end_ms)
  var section = "Slowdown: from {thousandths(from)} s to {thousandths(end)} s"
  extra_ms = end - from - design.program.stop_s.units
  if extra_ms > 0 {
    section.add(", which is {thousandths(extra_ms)} s longer than asked")
  }

  section.add(".\n")
  for drive in schedule.drives { section.add("  {drive.name}: {landing(drive)}\n") }
  section
}

fn landing(drive: Drive) -> Text {
  if drive.run.speed.turns == 0 { return "stands still" }
  turns = turns_text(drive.stop.steps, drive.run.loading_positions)
  braking = "brakes for the last {drive.stop.braking_seconds().to_fixed(3)} s"
  peak = "{drive.peak_braking().to_fixed(3)} rpm/s"
  limit = thousandths(drive.run.braking_limit.units)
  "{braking} at up to {peak} (limit {limit}), and lands after {turns}"
}

fn turns_text(steps: Int, per_turn: Int) -> Text {
  (whole, rest) = (steps / per_turn, steps % per_turn)
  if rest == 0 { return whole.with_noun("turn", "turns") }
  divisor = rest.gcd(per_turn)
  fraction = "{rest / divisor}/{per_turn / divisor}"
  if whole == 0 { "{fraction} of a turn" } else { "{whole} {fraction} turns" }
}

expect [8, 4, 3, 10].map(steps => turns_text(steps, 4))
  == ["2 turns", "1 turn", "3/4 of a turn", "2 1/2 turns"]
