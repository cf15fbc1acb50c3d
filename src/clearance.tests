import ./bounds
import ./probes
import ./sketches { Furnished, Sketch }

table Flyby    | lodge_radius: Str | gap: Int | verdict: Verdict {
  wide         | "10"              | 20_000   | :clear
  at_clearance | "25"              | 5000     | :clear
  just_inside  | "25.001"          | 4999     | :near_miss
  grazing      | "29.999"          | 1        | :near_miss
  touching     | "30"              | 0        | :clash
  overlapping  | "33"              | -3000    | :clash
}

test "a car that passes one that stands still" {
  case = each(Flyby.all)
  found = survey(sketches.flyby(case.lodge_radius), 2)

  // Moon's arm ends in the middle of Moon, and so stays clear.
  expect found.approaches is [cars, arm] and cars.gap == case.gap and arm.gap == case.gap + 20_000
  expect found.having(case.verdict)
    == found.approaches.first_items(if case.verdict == :clear { 2 } else { 1 })
  expect found.approaches[0].at_ms == 3000
  expect found.meetings(found.approaches[0]) == if case.verdict == :clear { 0 } else { 3 }
}

// plain_parts.tests covers the other pairs.
fn between_cars(ride: Ride, found: Survey) -> List<Approach> {
  found.approaches.filter(approach => approach.second < ride.cars.size)
}

test "every two cars' gap matches a plain search" (sketch: Sketch) {
  ride = sketch.build()
  if ride.cars.size > 30 { return }
  moments = List.filled_by(ride.schedule.end_ms / 700 + 1, step => ride.at(step * 700))
    + [ride.at(ride.schedule.end_ms)]
  found = between_cars(ride, survey(ride, 700))
  expect found.size == ride.cars.size * (ride.cars.size - 1) / 2
  for approach in found {
    distances = moments.map(moment => {
      (a, b) = (moment.cars[approach.first].position, moment.cars[approach.second].position)
      (a.x - b.x).hypot(a.y - b.y)
    })

    expect distances.min() is some(least)
      and (least - 40.0).is_near(F64(approach.gap) / 1000.0, 0.00051)
  }
}

test "no car is faster than the bound that the blind spot rests on" (sketch: Sketch, ms: u16) {
  ride = sketch.build()
  cars = ride.at(probes.scatter(ms, ride.schedule.end_ms)).cars
  expect cars.all(car => car.velocity.length() <= bounds.top_speed(ride) + 1e-9)
}

test "spells are the runs of samples in which cars of unlike sizes are too close" {
  ride = sketches.crowded()
  moments = List.filled_by(ride.schedule.end_ms / 20 + 1, step => ride.at(step * 20))
  found = survey(ride, 20)
  expect found.approaches.count(approach => not approach.spells.is_empty()) == 4
  expect found.approaches.map(approach => approach.gap).is_sorted()
  for approach in between_cars(ride, found) {
    reach = F64(ride.cars[approach.first].radius) + F64(ride.cars[approach.second].radius)
    var spells = List<Spell>(), was_close = false, was_touching = false
    for step, moment in moments {
      (a, b) = (moment.cars[approach.first].position, moment.cars[approach.second].position)
      gap = (((a.x - b.x).hypot(a.y - b.y) - reach) * 1000.0).round().to_int() else panic("small")
      is_close = gap < 10_000
      if is_close and (not was_close or was_touching != (gap <= 0)) {
        spells.push(Spell { from_ms: step * 20, to_ms: 0, gap })
      }

      if is_close and edit spells.last() is some(spell) {
        (spell.to_ms, spell.gap) = (step * 20, min(spell.gap, gap))
      }

      (was_close, was_touching) = (is_close, gap <= 0)
    }

    expect approach.spells == spells
  }
}

type Step = Int where 1 <= it <= 400

test "no gap is smaller between samples than the blind spot allows" (
  sketch: Sketch,
  step_ms: Step,
) {
  expect_gaps_within_blind_spot(sketch.build(), step_ms)
}

test "nor is a gap to a column, an arm, a post or the fence" (drawn: Furnished, step_ms: Step) {
  expect_gaps_within_blind_spot(drawn.build(), step_ms)
}

fn expect_gaps_within_blind_spot(ride: Ride, step_ms: Step) {
  if ride.cars.size > 8 { return }
  (found, closer) = (survey(ride, step_ms), survey(ride, 7))
  for approach in found.approaches {
    finer = closer.approaches.first_where(
      other => (other.first, other.second) == (approach.first, approach.second)
    ) else panic("every pair is surveyed")

    // Both gaps are rounded to a micrometer.
    expect F64(approach.gap - finer.gap) <= BlindSpot(ride, step_ms).micrometers + 1.0
  }
}
