// Plans the slowdown, in whole numbers, so that every wheel lands exactly on a loading position.
//
// All the wheels come to rest at the same moment. Each one keeps its speed for the first part of
// the slowdown, and brakes for the rest, and where it splits the two decides where it lands.
//
// Starting and braking both ease in and out: with a share u of the braking gone by, the wheel has
// lost 3u² - 2u³ of its speed. So a ramp covers half as much as the same time at full speed.
part proofs/slowdown

import ./design { BrakingLimit, Count }
import ./speed { Speed }

pub const longest_ms = 86_400_000

pub type Millis = Int where 1 <= it <= longest_ms

// What a wheel has done when the slowdown begins, and what it's allowed to do.
pub data Run {
  speed: Speed,
  start_ms: Millis,
  full_speed_ms: Int where 0 <= it <= 2 * longest_ms,
  loading_positions: Count,
  braking_limit: BrakingLimit,
}

// A wheel brakes for the last ticks/ticks_per_ms milliseconds of the slowdown. It then stands
// `steps` loading positions on from where it started.
pub data Stop { ticks: Int, ticks_per_ms: Int, steps: Int }

pub data Slowdown { ms: Millis, stops: List<Stop> }

// Twice the time that the wheel would need at full speed for the whole of its ride, in ticks.
spec fn double_travel(run: Run, slowdown_ms: Int, stop: Stop) -> Int {
  starting = run.start_ms * stop.ticks_per_ms
  at_full_speed = (run.full_speed_ms + slowdown_ms) * stop.ticks_per_ms - stop.ticks
  starting + 2 * at_full_speed + stop.ticks
}

// Speed times time is steps/loading_positions turns, with the fractions multiplied out.
pub spec fn lands(run: Run, slowdown_ms: Int, stop: Stop) -> Bool {
  run.speed.turns * double_travel(run, slowdown_ms, stop) * run.loading_positions
    == stop.steps * 2 * 60_000 * run.speed.minutes * stop.ticks_per_ms
}

// Braking is hardest halfway through, at 3/2 of the speed divided by the braking time. The limit
// is in thousandths, and there are 1000 ms in a second.
pub spec fn is_gentle(run: Run, stop: Stop) -> Bool {
  3 * run.speed.turns * stop.ticks_per_ms * 1000 * 1000
    <= 2 * run.braking_limit.units * run.speed.minutes * stop.ticks
}

pub spec fn is_good(run: Run, slowdown_ms: Int, stop: Stop) -> Bool {
  stop.ticks_per_ms > 0
    and 0 < stop.ticks <= slowdown_ms * stop.ticks_per_ms
    and lands(run, slowdown_ms, stop)
    and is_gentle(run, stop)
}

// The share of its speed that a wheel has lost after at/parts of its braking, times parts³.
pub spec fn speed_lost(at: Int, parts: Int) -> Int { 3 * at * at * parts - 2 * at * at * at }

// Between any two moments of a gentle stop, the speed that's lost is at most the braking limit
// times the time between them. Both sides are in rpm, times 10⁶ * minutes * ticks_per_ms * parts³.
pub proof fn never_brakes_too_hard(run: Run, stop: Stop, from: Int, to: Int, parts: Int) {
  require stop.ticks_per_ms > 0, is_gentle(run, stop), 0 <= from <= to <= parts
  claim run.speed.turns * (speed_lost(to, parts) - speed_lost(from, parts)) * 1_000_000
      * stop.ticks_per_ms
    <= run.braking_limit.units * stop.ticks * (to - from) * run.speed.minutes * parts * parts

  spec span = (to - from) * parts * parts
  spec speed = run.speed.turns * 1_000_000 * stop.ticks_per_ms
  easing_is_at_most_half_again_as_steep(from, to, parts)
  mul_monotonic(3 * speed, 2 * run.braking_limit.units * run.speed.minutes * stop.ticks, span)
}

pub spec fn cannot_land(run: Run, slowdown_ms: Int) -> Bool {
  every stop: Stop { not is_good(run, slowdown_ms, stop) }
}

// The gentlest way for a wheel to land at the end of a slowdown, whatever its braking limit.
fn Run.stop_in(self, slowdown_ms: Millis) -> Stop {
  if @speed.turns == 0 {
    return Stop { ticks: slowdown_ms, ticks_per_ms: 1, steps: 0 }
  }

  // The tick is chosen so that it takes a whole number of them to reach the next loading position.
  ticks_per_ms = @speed.turns * @loading_positions
  double_step = 2 * 60_000 * @speed.minutes

  // Braking for the whole slowdown covers the least. Each tick less adds one to the doubled travel.
  least = (@start_ms + 2 * @full_speed_ms + slowdown_ms) * ticks_per_ms
  steps = least.ceil_div(double_step)
  ticks = slowdown_ms * ticks_per_ms - (steps * double_step - least)
  Stop { ticks, ticks_per_ms, steps }
}

// How much longer the slowdown has to be, at the least, for the wheel to land within its limit.
fn Run.shortfall_ms(self, slowdown_ms: Millis) -> Int {
  claim result >= 0
  claim if result == 0 { is_good(self, slowdown_ms, @stop_in(slowdown_ms)) }
  claim every ms in slowdown_ms..slowdown_ms + result { cannot_land(self, ms) }

  best = @stop_in(slowdown_ms)
  needed = i128(@speed.turns) * best.ticks_per_ms * 1_500_000
  allowed_per_tick = i128(@braking_limit.units) * @speed.minutes
  missing = needed - allowed_per_tick * best.ticks
  if missing <= 0 { return 0 }

  // A millisecond more of slowdown allows at most two more of braking, which covers half as much.
  shortfall = (missing - 1) / (allowed_per_tick * 2 * best.ticks_per_ms) + 1
  prove every ms in slowdown_ms..slowdown_ms + shortfall, stop: Stop {
    not is_good(self, ms, stop)
  } by {
    if is_good(self, ms, stop) {
      none_is_gentler(self, slowdown_ms, best, ms - slowdown_ms, stop)
    }
  }

  Int(shortfall)
}

// Finds the shortest slowdown of at least `least_ms` in which every wheel can land. Returns none
// if that would take more than a day.
pub fn plan(runs: [Run], least_ms: Millis) -> Slowdown? {
  claim if result is some(slowdown) {
    slowdown.ms >= least_ms
      and slowdown.stops.size == runs.size
      and every at, run in runs { is_good(run, slowdown.ms, slowdown.stops[at]) }
  }

  // Each shorter slowdown is impossible for some wheel.
  claim every ms in least_ms..(if result is some(slowdown) {
    slowdown.ms
  } else {
    longest_ms + 1
  }) {
    any run in runs { cannot_land(run, ms) }
  }

  var ms: Int = least_ms
  while ms <= longest_ms {
    // A jump passes over only slowdowns in which some wheel can't land.
    invariant every skipped in least_ms..ms {
      any run in runs { cannot_land(run, skipped) }
    }

    shortfall = runs.map(run => run.shortfall_ms(ms)).max() else 0
    if shortfall == 0 {
      return Slowdown { ms, stops: runs.map(run => run.stop_in(ms)) }
    }

    ms += shortfall
  }

  none
}

// The first wheel that couldn't land in a slowdown of exactly a day. There's one whenever there's
// no plan, but a ride that has one may still land sooner.
pub fn first_stuck(runs: [Run]) -> Int? {
  claim if result is some(at) { 0 <= at < runs.size and cannot_land(runs[at], longest_ms) }
  claim every at in 0..(result else runs.size) { not cannot_land(runs[at], longest_ms) }

  runs.find_where(run => run.shortfall_ms(longest_ms) > 0)
}

pub fn Stop.braking_seconds(self) -> F64 { F64(@ticks) / F64(@ticks_per_ms) / 1000.0 }
