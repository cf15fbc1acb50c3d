// One copy of a wheel as it's seen from above, in its hub's own axes.
import markup
import ../assembly { Hub }
import ../motion { Point }
import ./alert { Alert }
import ./animation { Timeline, number }

// An arm as it's drawn, in pixels. One with a width is a beam, which is drawn to scale. Any other
// is a spoke, whose thickness means nothing.
pub data Arm { end: Point, width: F64, alert: read Alert }

pub fn draw(timeline: Timeline, hub: Hub, arms: [Arm]) -> Html {
  spoke_width = if hub.mount is none { 11 } else { 6 }
  beams = arms.filter(arm => not arm.is_spoke()).map(arm => arm.beam())
  halos = arms.map(arm => arm.halo(timeline))
  "{beams}{spokes(arms, spoke_width)}{cap(hub, spoke_width + 4)}{halos}"
}

fn Arm.is_spoke(self) -> Bool { @width == 0.0 }

fn Arm.line(self) -> Text { "M0,0L{animation.coordinates(@end)}" }

fn Arm.beam(self) -> Html {
  """
    <path d='{@line()}' class='arm-edge' stroke-width='{number(@width + 2.0, 2)}'/>
    <path d='{@line()}' class='beam' stroke-width='{number(@width, 2)}'/>
    <path d='{@line()}' class='beam-line'/>

    """
}

fn Arm.halo(self, timeline: Timeline) -> Html {
  halo_width = number(@width + 2.0 * alert.least_radius)
  @alert.halo(timeline, "<path d='{@line()}' stroke-width='{halo_width}'/>")
}

fn spokes(arms: [Arm], spoke_width: Int) -> Html {
  lines = arms.filter(arm => arm.is_spoke()).map(arm => arm.line()).join("")
  """
    <path d='{lines}' class='arm-edge' stroke-width='{spoke_width + 3}'/>
    <path d='{lines}' class='arm' stroke-width='{spoke_width}'/>

    """
}

fn cap(hub: Hub, radius: Int) -> Html {
  // A cap would make a thin column look wider than it is.
  if hub.column_radius is not none { return "" }
  "<circle r='{radius}' class='hub'/><circle r='2.5' class='pin'/>"
}
