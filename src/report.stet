// The findings, as text.
import ./clearance { Approach, Survey, Verdict }
import ./design { Design, Thousandths }
import ./forces { Peak }
import ./repeat
import ./ride { Ride }
import ./schedule { Drive, Schedule }

const hidden_clash_warning = "WARNING: that's enough to hide a clash."
const hidden_near_miss_warning = "WARNING: that's enough to hide a near miss."

// How many findings the report is asked to list.
pub type Top = Int where it >= 1

// The start of a line that names two parts. The last space keeps "Car 10" from passing for "Car 1".
pub spec fn clash_words(ride: Ride, first: Int, second: Int) -> [u8] {
  if not (0 <= first < ride.parts.size and 0 <= second < ride.parts.size) { return [] }
  "CLASH: ".bytes
    + ride.parts[first].name.bytes
    + " and ".bytes
    + ride.parts[second].name.bytes
    + " ".bytes
}

pub spec fn names_all_clashes(report: [u8], ride: Ride, survey: Survey) -> Bool {
  every approach in survey.approaches {
    if approach.gap <= 0 {
      report.contains(clash_words(ride, approach.first, approach.second))
    }
  }
}

pub fn text(ride: Ride, survey: Survey, peaks: [Peak], top: Top? = none) -> Text {
  claim names_all_clashes(result.bytes, ride, survey)

  counts = "{ride.cars.size.with_noun("car", "cars")}, {ride.seats.size.with_noun("seat", "seats")}"
  sections: List<Text> = [
    "{ride.design.name}: {counts}\n",
    cruise_section(ride),
    slowdown_section(ride.design, ride.schedule),
    forces_section(ride, peaks),
    clearance_section(ride, survey, top),
  ]

  sections.join("\n")
}

// A count of thousandths, such as milliseconds, in whole units.
pub fn thousandths(count: Int) -> Text { Thousandths.units(count).text().without_trailing_zeros() }

// To three places, or to as many as six if it takes that to show two figures.
pub fn rounded(amount: F64) -> Text {
  if amount.round_to(6) == 0.0 { return "0.000" }
  var places = 3
  while places < 6 and amount * 10.0.powi(places) < 9.95 { places += 1 }
  amount.to_fixed(places)
}

expect [12.3456, 0.0123, 0.00123, 0.001, 0.000004, 1e-15].map(rounded)
  == ["12.346", "0.012", "0.0012", "0.0010", "0.000004", "0.000"]

fn cruise_section(ride: Ride) -> Text {
  time = ride.repeat_time() else return "Cruise: no wheel turns.\n"
  var section = "Cruise: the pattern repeats every {exact_seconds(time)}.\n"
  for drive in ride.schedule.drives {
    turns = repeat.turns_in(time, drive.run.speed)
    noun = if turns.text() == "1" { "turn" } else { "turns" }
    section.add("  {drive.name}: {drive.run.speed} rpm, {turns} {noun} in that time\n")
  }

  section
}

// Adds a rounded decimal to a time that isn't a whole number.
pub fn exact_seconds(time: repeat.Fraction) -> Text {
  if not time.is_integer() and time.to_float() is some(seconds) {
    return "{time} s (about {rounded(seconds)} s)"
  }

  "{time} s"
}

fn slowdown_section(design: Design, schedule: Schedule) -> Text {
  (from, end) = (schedule.slowdown_from_ms, schedule.end_ms)
  var section = "Slowdown: from {thousandths(from)} s to {thousandths(end)} s"
  extra_ms = end - from - design.program.stop_s.units
  if extra_ms > 0 {
    section.add(", which is {thousandths(extra_ms)} s longer than asked")
  }

  section.add(".\n")
  for drive in schedule.drives { section.add("  {drive.name}: {landing(drive)}\n") }
  section
}

fn landing(drive: Drive) -> Text {
  if drive.run.speed.turns == 0 { return "stands still" }
  turns = turns_text(drive.stop.steps, drive.run.loading_positions)
  braking = "brakes for the last {rounded(drive.stop.braking_seconds())} s"
  peak = "{rounded(drive.peak_braking())} rpm/s"
  limit = thousandths(drive.run.braking_limit.units)
  "{braking} at up to {peak} (limit {limit}), and lands after {turns}"
}

fn turns_text(steps: Int, per_turn: Int) -> Text {
  (whole, rest) = (steps / per_turn, steps % per_turn)
  if rest == 0 { return whole.with_noun("turn", "turns") }
  divisor = rest.gcd(per_turn)
  fraction = "{rest / divisor}/{per_turn / divisor}"
  if whole == 0 { "{fraction} of a turn" } else { "{whole} {fraction} turns" }
}

expect [8, 4, 3, 10].map(steps => turns_text(steps, 4))
  == ["2 turns", "1 turn", "3/4 of a turn", "2 1/2 turns"]

fn forces_section(ride: Ride, peaks: [Peak]) -> Text {
  var section = "Strongest sideways forces, {force_scale(ride)}:\n"
  for index, seat in ride.seats {
    peak = peaks[index]
    force = "{rounded(peak.g)} g at {thousandths(peak.at_ms)} s"
    section.add(
      "  {seat.name}: {force} (top speed on the model {peak.top_speed.to_fixed(0)} mm/s)\n"
    )
  }

  section
}

pub fn force_scale(ride: Ride) -> Text {
  scale = ride.design.scale
  if scale == 1 { "on the model" } else { "at {thousandths(scale.units)} times the model's size" }
}

fn clearance_section(ride: Ride, survey: Survey, top: Top?) -> Text {
  claim names_all_clashes(result.bytes, ride, survey)

  // The heading and the warning are there whatever `top` is.
  claim result.bytes.starts_with(clearance_heading(survey).bytes)
  claim if survey.could_hide_clash(ride) { result.bytes.contains(hidden_clash_warning.bytes) }
  claim if survey.could_hide_near_miss(ride) and not survey.could_hide_clash(ride) {
    result.bytes.contains(hidden_near_miss_warning.bytes)
  }

  var section = "{clearance_heading(survey)}.\n"
  if survey.approaches.is_empty() { return section }
  Shortlist { listed, left_out } = shortlist(ride, survey, top)
  for at, found in listed {
    invariant every done in listed[..at] { section.bytes.contains(done.text.bytes) }

    times = survey.meetings(found.approach)
    repeats = if times > 1 { " (too close {times} times)" } else { "" }
    section.add("  {found.text}{repeats}\n")
  }

  if left_out > 0 { section.add("  {left_out_note(left_out)}\n") }
  section.add("  {sampling_note(ride, survey)}\n")
  if sampling_warning(ride, survey) is some(warning) {
    section.add("  {warning}\n")
    prove section.bytes.contains(warning.bytes)
  }

  section
}

pub fn left_out_note(count: Int) -> Text { "{count.with_commas()} more not listed." }

expect [1, 1200].map(left_out_note) == ["1 more not listed.", "1,200 more not listed."]

pub fn sampling_note(ride: Ride, survey: Survey) -> Text {
  "Sampled every {survey.step_ms} ms. A gap may be up to {survey.blind_spot(ride)} less in between."
}

// What follows the note on sampling, in both the report and the picture.
pub fn sampling_warning(ride: Ride, survey: Survey) -> Text? {
  if survey.could_hide_clash(ride) { return hidden_clash_warning }
  if survey.could_hide_near_miss(ride) { hidden_near_miss_warning } else { none }
}

pub fn clearance_heading(survey: Survey) -> Text {
  if survey.approaches.is_empty() { return "Clearance: there's only one car" }
  clashes = survey.having(:clash).size.with_noun("clash", "clashes")
  near_misses = survey.having(:near_miss).size.with_noun("near miss", "near misses")
  "Clearance: {clashes} and {near_misses}, with {thousandths(survey.clearance)} mm wanted"
}

pub data Finding { verdict: Verdict, approach: Approach, text: Text }

// Every clash, and then every near miss. If there are none, the closest that any two parts come.
pub fn findings(ride: Ride, survey: Survey) -> List<Finding> {
  // Every pair of parts that touch gets a line, which calls it a clash.
  claim every approach in survey.approaches {
    if approach.gap <= 0 {
      any line in result {
        line.approach == approach
          and line.verdict == :clash
          and line.text.bytes.starts_with(clash_words(ride, approach.first, approach.second))
      }
    }
  }

  // The clashes come first.
  claim result.size >= survey.having(:clash).size
  claim every at, approach in survey.having(:clash) {
    result[at] == finding(ride, approach, :clash)
  }

  // No other pair is called a clash.
  claim every line in result {
    if line.verdict == :clash {
      survey.approaches.has(line.approach) and line.approach.gap <= 0
    }
  }

  found = survey.having(:clash).map(approach => finding(ride, approach, :clash))
    + survey.having(:near_miss).map(approach => finding(ride, approach, :near_miss))
  if not found.is_empty() { return found }
  survey.approaches.first_items(1).map(approach => finding(ride, approach, :clear))
}

data Shortlist { listed: List<Finding>, left_out: Int }

// The `top` tightest findings, or every clash if there are more of those.
fn shortlist(ride: Ride, survey: Survey, top: Top?) -> Shortlist {
  // The list is the start of the whole one, and only `top` shortens it.
  claim result.listed == findings(ride, survey).first_items(result.listed.size)
  claim if top is none { result.left_out == 0 }

  // What's listed and what's left out add up to the heading's counts.
  spec clashes = survey.having(:clash).size
  spec counted = clashes + survey.having(:near_miss).size
  claim if counted > 0 {
    result.listed.size + result.left_out == counted
  } else {
    result.left_out == 0
  }

  // It's as long as was asked, and only clashes make it longer.
  claim if top is some(wanted) {
    result.listed.size >= min(wanted, counted)
      and every at, line in result.listed { at < wanted or line.approach.gap <= 0 }
  }

  // No clash is left out.
  claim every approach in survey.approaches {
    if approach.gap <= 0 {
      any line in result.listed {
        line.text.bytes.starts_with(clash_words(ride, approach.first, approach.second))
      }
    }
  }

  var listed = findings(ride, survey)
  total = listed.size
  if top is some(wanted) { listed.truncate(max(wanted, survey.having(:clash).size)) }
  Shortlist { left_out: total - listed.size, listed }
}

table label(verdict: Verdict) -> Str {
  :clash     => "CLASH"
  :near_miss => "near miss"
  :clear     => "closest"
}

fn finding(ride: Ride, approach: Approach, verdict: Verdict) -> Finding {
  claim result.approach == approach and result.verdict == verdict
  claim if verdict == :clash {
    result.text.bytes.starts_with(clash_words(ride, approach.first, approach.second))
  }

  names = "{ride.parts[approach.first].name} and {ride.parts[approach.second].name}"
  gap = match approach.gap {
    0 => "touch"
    _ if approach.gap < 0 => "overlap by {thousandths(-approach.gap)} mm"
    else => "are {thousandths(approach.gap)} mm apart"
  }

  sentence = "{label(verdict)}: {names} {gap} at {thousandths(approach.at_ms)} s"
  Finding { verdict, approach, text: sentence }
}
