import vectors { vec2 }

const timeline = Timeline { frame_ms: 50, frames: 3 }

test "numbers are short" {
  expect [1.26, 3.0, -0.01, -12.34].map(value => number(value)) == ["1.3", "3", "0", "-12.3"]
}

test "only what's needed is animated" {
  placements = [0.0, 200.0, 400.0].map(degrees => Placement { at: vec2(1.0, degrees), degrees })
  expect timeline.move(placements, "<path/>").text().replace("\n", "")
    == "<g transform='translate(1,0)rotate(0)'>"
      + "<animateTransform attributeName='transform' type='translate' additive='replace' "
      + "dur='100ms' repeatCount='indefinite' values='1,0;1,200;1,400'/>"
      + "<animateTransform attributeName='transform' type='rotate' additive='sum' "
      + "dur='100ms' repeatCount='indefinite' values='0;200;400'/><path/></g>"
}

test "a switch lists only the changes" {
  expect timeline.switch("alert", [none, none, none]).text() == ""
  expect Timeline { frame_ms: 50, frames: 5 }.switch("alert", [none, 2, 2, 1, 1])
    .text()
    .contains("values='#nothing;#alert2;#alert1' keyTimes='0;0.25;0.75'")
}

test "a relay jumps to the next track at the moment of the switch" {
  tracks = [10.0, 20.0].map(y => List.filled_by(5, frame => Placement { at: vec2(F64(frame), y) }))
  svg = Timeline { frame_ms: 50, frames: 5 }.relay("prop", [none, 0, 1, none, none], tracks)
  expect svg.text()
    .contains("keyTimes='0;0.25;0.5;0.5;0.75;1' values='1,10;1,10;2,10;2,20;3,20;3,20'")
  expect svg.text().contains("values='#nothing;#prop0;#prop1;#nothing' keyTimes='0;0.25;0.5;0.75'")
}
