test "the blind spot is rounded down for a clash, and up for a near miss and the report" {
  (micrometers, unsafe_gap, safe_margin, text) = each(
    (0.0, 0, 0, "0.000 mm"),
    (628.0, 628, 628, "0.628 mm"),
    (628.3, 628, 629, "0.629 mm"),
    (628.9, 628, 629, "0.629 mm"),
    (1e20, Int.max_value(), Int.max_value(), "100000000000000000.000 mm"),
  )

  spot = BlindSpot { micrometers }
  expect spot.widest_unsafe_gap() == unsafe_gap and spot.least_safe_margin() == safe_margin
  expect "{spot}" == text
}
