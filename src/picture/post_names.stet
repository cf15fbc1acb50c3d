// Sets out the posts' names in the view from above, each on a line from its post.
import markup
import ../motion { Point }
import ./animation { number }
import ./label { Room, Style }

// Names stay within these bounds, clear of the clock, the scale bar, the legend and the inset.
const half_width = 390.0
const half_height = 307.0

const row_height = 16.0
const rows = 40  // Enough to cross the view.

// A post as it's drawn, in pixels.
pub data Post { name: Text, at: Point, radius: F64 }

// The largest circle in what's left of a post, once it's cut off at `rim` from the middle.
pub fn Post.within(self, rim: F64) -> Post {
  distance = @at.length()
  if distance + @radius <= rim { return self }
  near = max(distance - @radius, -rim)
  at = motion.heading(@at.y.atan2(@at.x)).scale((near + rim) / 2.0)
  Post { name: @name, at, radius: (rim - near) / 2.0 }
}

// The middle of a name, and its width.
data Spot { x: F64, y: F64, width: F64 }

pub fn draw(posts: [Post]) -> Html {
  var leaders: Html = "", names: Html = "", taken = List<Spot>()
  for post in posts {
    // If the view is full, names overlap.
    spots = spots_for(post)
    spot = spots.first_where(each => not taken.any(other => each.overlaps(other))) else spots[0]
    taken.push(spot)

    if (spot.y - post.at.y).abs() > post.radius {
      side = if spot.y > post.at.y { 1.0 } else { -1.0 }
      (from, to) = (post.at.y + side * post.radius, spot.y - side * 6.0)
      leaders.add("<path d='M{number(post.at.x)},{number(from)}V{number(to)}' class='leader'/>")
    }

    room = Room { x: spot.x.round_to(1), y: spot.y.round_to(1), width: spot.width }
    text: Html = "<text y='4' class='post-name outlined'>{post.name}</text>"
    names.add(room.fit(text, Style.note.width_of(post.name)))
  }

  "{leaders}{names}"
}

// The places below and above a post, nearest first. The side that's away from the ride's middle
// wins a tie. Last come the places on top of it, for a post that leaves no room around it.
fn spots_for(post: Post) -> List<Spot> {
  width = min(Style.note.width_of(post.name), 2.0 * half_width)
  x = post.at.x.clamp(width / 2.0 - half_width, half_width - width / 2.0)
  outward = if post.at.y < 0.0 { -1.0 } else { 1.0 }
  var spots = List<Spot>()
  for nearest in [post.radius + 12.0, 0.0] {
    for row in 0..rows {
      away = outward * (nearest + (row_height + 1.0) * F64(row))
      for y in [post.at.y + away, post.at.y - away] {
        if y.abs() + row_height / 2.0 <= half_height { spots.push(Spot { x, y, width }) }
      }
    }
  }

  spots
}

fn Spot.overlaps(self, other: Spot) -> Bool {
  (@y - other.y).abs() < row_height and (@x - other.x).abs() < (@width + other.width) / 2.0 + 4.0
}
