import ../design
import ../ride

const crowded: Str = embed "../../examples/crowded.json"

test "both cars of a near miss or a clash are marked" {
  model = ride.build(design.parse(crowded))
  shot = film.shoot(model)
  alerts = alerts_by_car(shot, clearance.survey(model, 10))
  for (ms, expected) in [(0, ""), (5726, "1.1=1 2.1=1 "), (10_050, "1.3=2 2.2=2 ")] {
    var marked = ""
    for index, car in model.cars {
      if alerts[index][ms / shot.timeline.frame_ms] is some(alert) {
        marked.add("{car.number}={alert} ")
      }
    }

    expect marked == expected
  }
}

test "an arrow points away from where its seat's path bends on the page" {
  model = ride.build(design.parse(crowded))
  shot = film.shoot(model)
  view = View { film: shot, pixels_per_mm: 2.0 }
  track = view.arrow_track(shot.seat_track(model.seats[0]), 0.5)
  step = motion.seconds(shot.timeline.frame_ms)
  for frame in 1..track.size - 1 {
    bend = track[frame - 1].at + track[frame + 1].at - track[frame].at.scale(2.0)
    full_size_g = bend.scale(20.0 / 2.0 / (step * step) / 9806.65)
    arrow_g = motion.heading(track[frame].degrees.to_radians()).scale(track[frame].size * 0.5)
    expect (arrow_g + full_size_g).length() < 0.002
    expect (track[frame].degrees - track[frame - 1].degrees).abs() <= 180.0
  }
}
