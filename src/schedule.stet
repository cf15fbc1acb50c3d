// What each wheel does, from the start of the ride until all are at rest.
import ./design { Design, Program, Wheel }
import ./slowdown { Run, Stop }

// One kind of wheel. All its copies on the ride turn alike.
pub data Drive { name: Text, wait_ms: Int, run: Run, stop: Stop }

// The drives are in the order of `Wheel.family`.
pub data Schedule { drives: List<Drive>, cruise_from_ms: Int, slowdown_from_ms: Int, end_ms: Int }

// It names the first wheel that couldn't land in a slowdown of exactly a day.
pub data NoSlowdown { wheel: Text }

// The drive is this wheel's, with the wait, speed and limits that the designer gave it.
pub spec fn Drive.belongs_to(self, wheel: Wheel) -> Bool {
  @name == wheel.name
    and @wait_ms == wheel.wait_s.units
    and @run.speed == wheel.rpm
    and @run.braking_limit == wheel.braking_limit
    and @run.loading_positions == wheel.loading_positions
}

pub spec fn are_for(drives: [Drive], wheels: [Wheel]) -> Bool {
  drives.size == wheels.size and every at, wheel in wheels { drives[at].belongs_to(wheel) }
}

// The wheel waits, starts and reaches its speed in time for the cruise, and holds it until the
// slowdown. It then lands gently, just as the ride ends.
pub spec fn Drive.lands_in(self, schedule: Schedule, program: Program) -> Bool {
  @run.start_ms == program.start_s.units
    and @wait_ms + @run.start_ms <= schedule.cruise_from_ms
    and @wait_ms + @run.start_ms + @run.full_speed_ms == schedule.slowdown_from_ms
    and slowdown.is_good(@run, schedule.end_ms - schedule.slowdown_from_ms, @stop)
}

// The cruise begins as the last wheel reaches its speed, and lasts as long as was asked.
pub spec fn Schedule.cruises_as_asked(self, program: Program) -> Bool {
  @slowdown_from_ms - @cruise_from_ms == program.cruise_s.units
    and any drive in @drives { drive.wait_ms + drive.run.start_ms == @cruise_from_ms }
}

// The slowdown lasts as long as was asked, or else some wheel couldn't land in any less.
pub spec fn Schedule.stops_soonest(self, program: Program) -> Bool {
  @end_ms - @slowdown_from_ms >= program.stop_s.units
    and every ms in program.stop_s.units..@end_ms - @slowdown_from_ms {
      any drive in @drives { slowdown.cannot_land(drive.run, ms) }
    }
}

pub spec fn Schedule.runs(self, program: Program) -> Bool {
  (every drive in @drives { drive.lands_in(self, program) })
    and @cruises_as_asked(program)
    and @stops_soonest(program)
}

// Every wheel in the design has a drive that lands it, and there are no others.
pub spec fn Schedule.follows(self, design: Design) -> Bool {
  are_for(@drives, design.wheel.kinds()) and @runs(design.program)
}

pub fn plan(design: Design) -> Schedule {
  claim if succeeds { result.follows(design) }

  // It gives up only if no schedule with a slowdown of up to a day would do.
  claim if fails {
    every other: Schedule {
      if other.follows(design) { other.end_ms - other.slowdown_from_ms > slowdown.longest_ms }
    }
  }

  plan_wheels(design.wheel.family(), design.program)
}

fn plan_wheels(wheels: [Wheel], program: Program) -> Schedule {
  claim if succeeds { are_for(result.drives, wheels) and result.runs(program) }
  claim if fails {
    every other: Schedule {
      if are_for(other.drives, wheels) and other.runs(program) {
        other.end_ms - other.slowdown_from_ms > slowdown.longest_ms
      }
    }
  }

  last_wait_ms = wheels.map(wheel => wheel.wait_s.units).max() else panic("a ride has a wheel")
  cruise_from_ms = last_wait_ms + program.start_s.units
  slowdown_from_ms = cruise_from_ms + program.cruise_s.units
  runs = wheels.map(wheel => Run {
    speed: wheel.rpm,
    start_ms: program.start_s.units,
    full_speed_ms: last_wait_ms - wheel.wait_s.units + program.cruise_s.units,
    loading_positions: wheel.loading_positions,
    braking_limit: wheel.braking_limit,
  })

  // Any other schedule differs only in its slowdown, so the search covers it.
  prove every other: Schedule {
    if are_for(other.drives, wheels) and other.runs(program) {
      every at, run in runs {
        slowdown.is_good(run, other.end_ms - other.slowdown_from_ms, other.drives[at].stop)
      }
    }
  }

  found = slowdown.plan(runs, program.stop_s.units) else {
    stuck = slowdown.first_stuck(runs) else panic("a slowdown of a day was ruled out")
    fail NoSlowdown { wheel: wheels[stuck].name }
  }

  var drives = List<Drive>()
  for at, wheel in wheels {
    drives.push(Drive {
      name: wheel.name,
      wait_ms: wheel.wait_s.units,
      run: runs[at],
      stop: found.stops[at],
    })
  }

  Schedule { drives, cruise_from_ms, slowdown_from_ms, end_ms: slowdown_from_ms + found.ms }
}

// In rpm per second.
pub fn Drive.peak_braking(self) -> F64 { 1.5 * @run.speed.rpm().abs() / @stop.braking_seconds() }
