import vectors { vec2 }

fn round_part(kind: Kind, x: F64, y: F64, radius_mm: Int) -> Shape {
  Shape { kind, from: vec2(x, y), to: vec2(x, y), width: 2000 * radius_mm }
}

test "a car clashes with the fence once it reaches it, and however far outside it is" {
  (x, gap) = each((0.0, 100_000), (99.999, 1), (100.0, 0), (150.0, -50_000))
  expect gap_between(round_part(:car, x, 0.0, 10), round_part(:fence, 0.0, 0.0, 110)) == gap
}

fn arm_along_x(from: F64, to: F64, width: Int) -> Shape {
  Shape { kind: :arm, from: vec2(from, 0.0), to: vec2(to, 0.0), width }
}

test "an arm has straight sides and round ends" {
  (x, y) = each((-6.0, 8.0), (0.0, 10.0), (50.0, -10.0), (108.0, 6.0), (110.0, 0.0))
  expect gap_between(arm_along_x(0.0, 100.0, 8000), round_part(:post, x, y, 1)) == 5000
}

test "an arm with no length is round" {
  expect gap_between(arm_along_x(5.0, 5.0, 8000), round_part(:post, 5.0, 10.0, 1)) == 5000
}

test "either end of an arm can be nearest the fence" {
  (from, to) = each((20.0, 100.0), (100.0, 20.0))
  expect gap_between(arm_along_x(from, to, 8000), round_part(:fence, 0.0, 0.0, 110)) == 6000
}

test "half a micrometer is rounded up, whatever the noise" {
  arm = arm_along_x(0.0, 100.0 + each(-1e-12, 0.0, 1e-12), 3)
  expect gap_between(arm, round_part(:fence, 0.0, 0.0, 110)) == 9999
  expect gap_between(arm, round_part(:post, 111.0, 0.0, 1)) == 9999
}
