// Why the stop that's tried is the only one worth trying, and why its peak bounds all its braking.
part of slowdown

// No stop that lands brakes for longer than the one that reaches the nearest loading position.
// In a slowdown that's `extra_ms` longer, it gains at most twice that.
proof fn none_is_gentler(run: Run, slowdown_ms: Int, best: Stop, extra_ms: Int, other: Stop) {
  require run.speed.turns > 0, best.ticks_per_ms == run.speed.turns * run.loading_positions
  require lands(run, slowdown_ms, best), extra_ms >= 0, is_good(run, slowdown_ms + extra_ms, other)
  require best.ticks + 120_000 * run.speed.minutes > slowdown_ms * best.ticks_per_ms
  claim 3_000_000 * run.speed.turns * best.ticks_per_ms
    <= 2 * run.braking_limit.units * run.speed.minutes
      * (best.ticks + 2 * extra_ms * best.ticks_per_ms)

  spec rate = best.ticks_per_ms
  spec other_rate = other.ticks_per_ms
  spec step = 120_000 * run.speed.minutes
  spec unbraked = (run.start_ms + 2 * run.full_speed_ms + 2 * slowdown_ms) * rate
  spec ticks = unbraked + 2 * extra_ms * rate - other.steps * step
  prove best.ticks * rate == (unbraked - best.steps * step) * rate
  prove other.ticks * rate == ticks * other_rate
  prove ticks <= (slowdown_ms + extra_ms) * rate

  // Braking can't outlast the slowdown, so the other stop lands no nearer.
  prove other.steps >= best.steps

  spec needed = 3_000_000 * run.speed.turns
  spec allowed = 2 * run.braking_limit.units * run.speed.minutes
  prove needed * rate <= allowed * ticks
}

proof fn easing_is_at_most_half_again_as_steep(from: Int, to: Int, parts: Int) {
  require from <= to
  claim 2 * (speed_lost(to, parts) - speed_lost(from, parts)) <= 3 * (to - from) * parts * parts

  spec slack = 3 * (parts - from - to) * (parts - from - to) + (to - from) * (to - from)
  mul_nonnegative(to - from, slack)
}
