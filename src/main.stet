// ride-preview RIDE [-o PICTURE.svg]
//
// Reads a ride's description, prints a report on it and can save an animated picture. Exits with 1
// if two parts clash, and with 4 if they might between samples.
import big
import cli
import io
import system
import ./assembly { Seat }
import ./blind_spot { BlindSpot }
import ./clearance
import ./design
import ./forces
import ./picture/page
import ./report
import ./ride { Ride, SharedName }
import ./sampling { SampleMs }
import ./schedule { NoSlowdown }

type Positive = big.Integer where it.sign() > 0, "must be at least 1"

// Previews a fairground ride that's built from arms turning on arms.
data Options {
  ride: cli.File,  // the ride's description, in JSON
  out: cli.File?,  // save an animated SVG here
  seat: Text?,  // show the view from this seat, as the report names it (default: the first)
  sample_ms: SampleMs = 2,  // check clearances every N milliseconds
  top: Positive?,  // list just the N tightest findings, but never leave out a clash
}

Options is cli.Cli {
  ride as "RIDE", out as "-o --out", seat as "--seat NAME", top as "--top N"
}

// The picture is all that's ever saved, and never before the ride file has been accepted.
claim never uses files except [files.read, save_picture]
claim before save_picture(_, _, _) { read_ride returned _ }

// The ways that a run can fail. Each one holds the message for the user.
type Failure = bad_input(Text) | write_failed(Text)

fn read_ride(file: cli.File) -> Ride {
  // The ride is built from the file's own design, as it was parsed.
  claim if succeeds {
    any io.read(path, _) returned contents {
      any design.parse(parsed) returned described {
        path == file.path() and parsed == contents and identical(result.design, described)
      }
    }
  }

  // It's refused only if it can't be read, has a mistake in it or can't be built.
  claim if fails {
    io.read failed _ or design.parse failed _ or ride.build failed _
  }

  source = io.read(file.path()) catch e { fail Failure.bad_input("{e}") }
  described = design.parse(source) catch e { fail Failure.bad_input("{file.text()}: {e}") }
  ride.build(described) catch e {
    reason = match e {
      NoSlowdown(stuck) => "the wheels would need over a day to land: "
        + "change the rpm or braking_limit of \"{stuck.wheel}\""
      SharedName(shared) => "two {shared.owners} would be named \"{shared.name}\""
    }

    fail Failure.bad_input("{file.text()}: {reason}")
  }
}

fn choose_seat(model: Ride, name: Text?) -> Seat {
  first = model.seats[0]
  wanted = name else return first
  model.seats.first_where(seat => seat.name == wanted)
    else fail Failure.bad_input("no seat is named \"{wanted}\" (the first is \"{first.name}\")")
}

fn standard_output() -> Path { "/dev/stdout" }
fn null_device() -> Path { "/dev/null" }

fn is_same_file(first: Path, second: Path) -> Bool {
  io.is_same_file(first, second) catch e { fail Failure.write_failed("{e}") }
}

fn check_out(out: cli.File, source: cli.File) {
  if is_same_file(out.path(), standard_output()) and not is_same_file(out.path(), null_device()) {
    fail Failure.bad_input("--out would mix the picture with the report on standard output")
  }

  if is_same_file(out.path(), source.path()) {
    fail Failure.bad_input("--out would overwrite the ride file")
  }
}

fn save_picture(out: cli.File, source: cli.File, picture: Str) {
  claim never uses files except [files.read, io.save_or_print]
  claim if succeeds { io.save_or_print(out.path()) returned _ }
  claim before io.save_or_print(target, _) {
    any io.is_same_file(first, second) returned is_same {
      not is_same and target == first and second == source.path()
    }
  }

  // The picture is never mixed with the report, unless both are thrown away.
  claim before io.save_or_print(target, _) {
    io.is_same_file(target, standard_output()) returned false
      or io.is_same_file(target, null_device()) returned true
  }

  check_out(out, source)
  io.save_or_print(out.path(), add => add(picture)) catch e { fail Failure.write_failed("{e}") }
}

// If a checked pair touches at any sample, the report names both.
spec fn tells_of_clashes(model: Ride, step_ms: SampleMs, printed: [u8]) -> Bool {
  parts = model.parts.size
  every sample in 0..sampling.count(model, step_ms), second in 0..parts, first in 0..second {
    if clearance.are_within(model, step_ms, sample, first, second, 0) {
      printed.contains(report.clash_words(model, first, second))
    }
  }
}

spec fn has_gap_within(model: Ride, step_ms: SampleMs, margin: Int) -> Bool {
  parts = model.parts.size
  any sample in 0..sampling.count(model, step_ms), second in 0..parts, first in 0..second {
    clearance.are_within(model, step_ms, sample, first, second, margin)
  }
}

// A ride passes only if every gap, at every sample, is too wide to close in between.
spec fn earned_code(model: Ride, step_ms: SampleMs, unsafe_gap: Int) -> Int {
  if has_gap_within(model, step_ms, 0) { return 1 }
  if has_gap_within(model, step_ms, unsafe_gap) { 4 } else { 0 }
}

fn run(options: Options) -> u8 {
  claim if succeeds {
    any read_ride(_) returned model {
      any io.write_stdout(printed) returned _ {
        tells_of_clashes(model, options.sample_ms, printed)
          and result == earned_code(
            model,
            options.sample_ms,
            BlindSpot(model, options.sample_ms).widest_unsafe_gap(),
          )
      }
    }
  }

  // Once a ride has been sampled, its clashes are sent to standard output, whatever else fails.
  claim after clearance.survey(model, step_ms) returned _ {
    io.write_stdout failed _
      or any io.write_stdout(printed) returned _ { tells_of_clashes(model, step_ms, printed) }
  }

  // Drawing can take a long time or run out of memory, so the report doesn't wait for it. Nor is
  // the picture given up because the report couldn't be printed.
  claim before page.draw(_, _, _, _) { io.write_stdout called }
  claim after clearance.survey(_, _) returned _ {
    if options.out is some(out) { save_picture(out) called }
  }

  claim if succeeds and options.out is some(out) { save_picture(out) returned _ }

  // It's the ride file that the picture is kept from replacing.
  claim before read_ride(file) { file == options.ride }
  claim before save_picture(_, source, _) { source == options.ride }

  model = read_ride(options.ride)
  rider = choose_seat(model, options.seat)
  if options.out is some(out) {
    // A wrong option is refused before any work. Trouble with the disk can wait for the save.
    check_out(out, options.ride) catch :write_failed(_) {}
  }

  survey = clearance.survey(model, options.sample_ms)
  top = options.top?.to_int()  // One that's too large for an Int leaves nothing out.
  peaks = forces.peaks(model, options.sample_ms)
  text = report.text(model, survey, peaks, top)
  prove tells_of_clashes(model, options.sample_ms, text.bytes)
  prove has_gap_within(model, options.sample_ms, 0)
    == any approach in survey.approaches { approach.gap <= 0 }

  spec unsafe_gap = BlindSpot(model, options.sample_ms).widest_unsafe_gap()
  prove has_gap_within(model, options.sample_ms, unsafe_gap)
    == any approach in survey.approaches { approach.gap <= unsafe_gap }

  var print_error: io.Error? = none
  io.write_stdout(text) catch e { print_error = e }
  if options.out is some(out) {
    save_picture(out, options.ride, page.draw(model, survey, peaks, rider))
  }

  if print_error is some(e) { fail Failure.write_failed("the report is incomplete: {e}") }

  code = exit_code_for(model, survey)
  prove code == earned_code(model, options.sample_ms, unsafe_gap)
  code
}

fn exit_code_for(model: Ride, survey: clearance.Survey) -> u8 {
  if not survey.having(:clash).is_empty() { return 1 }
  if survey.could_hide_clash(model) { 4 } else { 0 }
}

fn report_error(exit_code: u8, message: Str) -> u8 {
  io.report(exit_code, "ride-preview: {system.unquoted_line(message)}")
}

fn main() -> u8 {
  // A run's result is the exit code, and a run that failed never passes for one that finished.
  claim every run(_) returned code { result == code }
  claim if run failed _ { result == 2 or result == 3 }

  options = cli.read<Options>("ride-preview") catch e { return cli.report(e) }
  run(options) catch failure {
    match failure {
      :bad_input(message) => report_error(2, message)
      :write_failed(message) => report_error(3, message)
    }
  }
}
