import ../probes { is_near }
import ../sketches
import ./viewer

test "each post's name is just outside it, away from the ride" {
  picture = viewer.show(sketches.fenced())
  (posts, names) = (picture.all("class", "post"), picture.all("class", "post-name outlined"))
  expect names.map(name => name.text) == ["canopy pole", "ticket booth"]
  for index, side in [-1.0, 1.0] {
    (post, name) = (picture.pose(posts[index], 0), picture.pose(names[index], 0))
    expect name.size == 1.0
    expect is_near(name.origin, post.point(0.0, side * (posts[index].number("r") + 12.0)), 0.2)
  }
}
