test "decimals and fractions are read exactly" {
  expect Speed.read("12") == Speed { turns: 12, minutes: 1 }
  expect Speed.read("-7.5") == Speed { turns: 15, minutes: 2, is_clockwise: true }
  expect Speed.read("0.1") == Speed { turns: 1, minutes: 10 }
  expect Speed.read("200/6") == Speed { turns: 100, minutes: 3 }
  expect Speed.read("-0") == Speed { turns: 0, minutes: 1 }
}

test "what isn't an exact speed in range is refused" {
  text = each(
    "",
    "fast",
    "1/0",
    "1/-2",
    "1.5/2",
    "0.0000001",
    "1000001",
    "1/1000001",
    "-9223372036854775808/1",
  )
  expect Speed.read(text) is none
}

test "a speed reads back as the same number" (speed: Speed) {
  expect Speed.read("{speed}") is some(read) and read.rpm() == speed.rpm()
}
