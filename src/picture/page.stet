// Lays the picture's parts out on one SVG page.
import markup
import ../report
import ../ride { Ride }
import ./film
import ./overhead

const artwork: Html = embed "artwork.html"

pub fn draw(ride: Ride) -> Text {
  shot = film.shoot(ride)
  page: Html = """
    <svg xmlns='http://www.w3.org/2000/svg' viewBox='0 0 1280 800'>
    <title>{ride.design.name}</title>
    {artwork}
    <rect width='1280' height='800' class='page'/>
    <text x='32' y='46' class='title'>{ride.design.name}</text>
    <text x='32' y='70'>{summary(ride)}</text>
    <g transform='translate(400,428)'>{overhead.draw(shot)}</g>
    </svg>

    """
  page.xml()
}

fn summary(ride: Ride) -> Text {
  length = "The ride lasts {report.thousandths(ride.schedule.end_ms)} s."
  time = ride.repeat_time() else return length
  "{length} Its cruising pattern repeats every {report.exact_seconds(time)}."
}
