import vectors { vec2 }

fn round_part(kind: Kind, x: F64, y: F64, radius_mm: Int) -> Shape {
  Shape { kind, center: vec2(x, y), width: 2000 * radius_mm }
}

test "a car clashes with the fence once it reaches it, and however far outside it is" {
  (x, gap) = each((0.0, 100_000), (99.999, 1), (100.0, 0), (150.0, -50_000))
  expect gap_between(round_part(:car, x, 0.0, 10), round_part(:fence, 0.0, 0.0, 110)) == gap
}
