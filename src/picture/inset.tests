// At (10, 0), and facing up the page.
fn rider() -> Body { motion.ground().carry(vec2(10.0, 0.0), pi / 2.0) }

fn view_of(x: F64, y: F64) -> Placement { project(rider(), 20.0, vec2(x, y), 20.0) }

test "what's ahead is in the middle, and what's to the left is on the left" {
  expect view_of(10.0, 100.0).at.x.is_near(0.0, 1e-9)
  expect view_of(-90.0, 100.0).at.x.is_near(-skyline_width / 8.0, 1e-9)
}

test "twice as far is half the size, and nearer the horizon" {
  (near, far) = (view_of(10.0, 100.0), view_of(10.0, 200.0))
  expect near.size.is_near(2.0 * far.size, 1e-9) and near.at.y > far.at.y > 0.0
}

test "a car that's on top of the rider has a finite size" {
  expect view_of(10.0, 0.0).size.is_finite()
}

test "far things are painted first, and things behind aren't painted" {
  views: List<List<Placement>> = [
    [view_of(10.0, 100.0)],
    [view_of(10.0, -100.0)],
    [view_of(20.0, 300.0)],
  ]

  expect painting_order(views, 0) == [2, 0]
}

test "a close car that passes behind doesn't cross the window" {
  views: List<List<Placement>> = [[view_of(9.9, -5.0), view_of(10.1, -5.0)]]
  expect painting_order(views, 0).is_empty()
}
