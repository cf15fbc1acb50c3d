// Lights up the parts that clash or nearly do, in the view from above.
import markup
import ../clearance { Survey, Verdict }
import ./animation { Timeline, number }
import ./film { Film }

// An alert shows for this long either side of its spell, so that a brief one can be seen.
const margin_ms = 200

// However thin a part is, its alert extends this many pixels from its middle.
pub const least_radius = 7.0

// The verdict that one part is shown with in each frame.
pub data Alert { part: Int, verdicts: List<Verdict> }

// One for each of the ride's parts, with the worst verdict on any of its pairs.
pub fn by_part(film: Film, survey: Survey) -> List<Alert> {
  (frame_ms, frames) = (film.timeline.frame_ms, film.timeline.frames)
  var alerts = List.filled_by(film.ride.parts.size, part => {
    Alert { part, verdicts: List.filled(frames, Verdict.clear) }
  })

  for approach in survey.approaches {
    for spell in approach.spells {
      verdict = survey.verdict_on(spell)
      from = max(spell.from_ms - margin_ms, 0) / frame_ms

      // Parts that end the ride too close stay that way while the animation rests.
      outlasts_ride = spell.to_ms == film.ride.schedule.end_ms
      to = if outlasts_ride { frames } else { (spell.to_ms + margin_ms).ceil_div(frame_ms) }
      for part in [approach.first, approach.second] {
        for edit shown in alerts[part].verdicts[from..to] {
          if shown is not :clash { shown = verdict }
        }
      }
    }
  }

  alerts
}

// The artwork has a disc for each verdict that's shown: #alert1 and #alert2.
const disc_count = 2

pub fn disc_number(verdict: Verdict) -> Int {
  match verdict {
    :near_miss => 1
    :clash => 2
    :clear => panic("a part that's clear has no alert")
  }
}

// The alert of a round part, about the origin.
pub fn Alert.disc(self, timeline: Timeline, radius: F64) -> Html {
  size = number(max(radius, least_radius), 2)
  "<g transform='scale({size})'>{timeline.switch("alert", @choices(disc_number))}</g>"
}

// No disc fits an arm or the fence, so each defines drawings of its own, along `outline`.
pub fn Alert.halo(self, timeline: Timeline, outline: Html) -> Html {
  if @verdicts.all(verdict => verdict is :clear) { return "" }
  """
    <defs><g id='halo{@halo_number(:near_miss)}' class='halo near-miss'>{outline}</g>
    <g id='halo{@halo_number(:clash)}' class='halo clash'>{outline}</g></defs>
    {timeline.switch("halo", @choices(verdict => @halo_number(verdict)))}
    """
}

// `Timeline.switch` knows a drawing by a single number, and no two on the page may share an id. So
// each part's halos are numbered on from the last part's.
fn Alert.halo_number(self, verdict: Verdict) -> Int { disc_count * @part + disc_number(verdict) }

// The number of the drawing that's shown in each frame, if any.
fn Alert.choices(self, drawing: fn(Verdict) -> Int) -> List<Int?> {
  @verdicts.map(verdict => if verdict is :clear { none } else { drawing(verdict) })
}
