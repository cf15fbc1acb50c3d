import ../clearance { Approach, Spell }
import ../ride { Ride }
import ../sketches { Sketch }
import ../snapshot { Snapshot }

fn Alert.at(self, shot: Film, ms: Int) -> Verdict { @verdicts[ms / shot.timeline.frame_ms] }

test "both cars of a near miss or a clash are marked" {
  model = sketches.crowded()
  shot = film.shoot(model)
  alerts = by_part(shot, clearance.survey(model, 10))
  cases = [(0, ""), (5726, "1.1=near_miss 2.1=near_miss "), (10_050, "1.3=clash 2.2=clash ")]
  for (ms, expected) in cases {
    var marked = ""
    for index, car in model.cars {
      verdict = alerts[index].at(shot, ms)
      if verdict is not :clear { marked.add("{car.number}={verdict.name} ") }
    }

    expect marked == expected
  }
}

test "an alert outlasts its spell by 0.2 s, and a near miss never covers a clash" {
  model = sketches.crowded()
  shot = film.shoot(model)
  clash = Approach {
    first: 0,
    second: 1,
    gap: 0,
    at_ms: 2000,
    spells: [Spell { from_ms: 2000, to_ms: 2000, gap: 0 }],
  }

  near_miss = Approach {
    first: 0,
    second: 2,
    gap: 1,
    at_ms: 1000,
    spells: [Spell { from_ms: 1000, to_ms: 3000, gap: 1 }],
  }

  approaches: List<Approach> = each([clash, near_miss], [near_miss, clash])
  alert = by_part(shot, Survey { approaches, step_ms: 2, clearance: 10 })[0]
  expect [750, 800, 1750, 1800, 2199, 2250, 3199, 3250].map(ms => alert.at(shot, ms))
    == [:clear, :near_miss, :near_miss, :clash, :clash, :near_miss, :near_miss, :clear]
}

test "cars that are always close are shown to clash only when they touch" {
  // The gap starts at 8 mm, and closes for a moment at 6 s and at 16 s.
  wheel = `
    "clearance_mm": 10,
    "wheel": { "name": "main", "rpm": 0, "braking_limit": 2, "arms": [
      { "length_mm": 22, "car": { "name": "Lodge", "radius_mm": 20 } },
      { "length_mm": 22, "wheel": { "name": "orbit", "rpm": 6, "braking_limit": 2, "arms": [
        { "length_mm": 4.01, "car": { "name": "Moon", "radius_mm": 20 } }
      ] } }
    ] }
    `
  model = sketches.with_program(wheel)
  shot = film.shoot(model)
  alert = by_part(shot, clearance.survey(model, 10))[0]
  expect [0, 6000, 11_000, 16_000, 20_000].map(ms => alert.at(shot, ms))
    == [:near_miss, :clash, :near_miss, :clash, :near_miss]
}

// The alert that a sketch's part has earned at one moment. Its cars are all 40 mm across, and its
// arms have no width.
fn earned_alert(model: Ride, pairs: [Approach], frame: Snapshot) -> Verdict {
  var worst = Verdict.clear
  for pair in pairs {
    (car, other) = (frame.cars[pair.first].position, frame.shape(model.parts[pair.second]))
    line = other.to - other.from
    along = (car - other.from).dot(line) / max(line.length_squared(), 1e-9)
    distance = (other.from.mix(other.to, along.clamp(0.0, 1.0)) - car).length().round_to(3)
    gap = distance - if other.kind is :car { 40.0 } else { 20.0 }
    if gap <= 0.0 { return :clash }
    if gap < 5.0 { worst = :near_miss }
  }

  worst
}

test "an alert is no milder than its part's gap, and no worse than a gap close in time" (
  sketch: Sketch,
) {
  model = sketch.build()
  if model.cars.size > 12 { return }
  shot = film.shoot(model)
  margin = 200.ceil_div(shot.timeline.frame_ms) + 1
  survey = clearance.survey(model, shot.timeline.frame_ms)
  for part, alert in by_part(shot, survey) {
    pairs = survey.approaches.filter(pair => pair.first == part or pair.second == part)
    earned = shot.frames.map(frame => earned_alert(model, pairs, frame))
    for frame, shown in alert.verdicts {
      expect Int(shown) >= Int(earned[frame])
      expect earned[max(frame - margin, 0)..min(frame + margin + 1, earned.size)].has(shown)
    }
  }
}
