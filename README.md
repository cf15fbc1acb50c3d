# Spinning Ride Preview

Previews a model fairground ride that's built from arms turning on arms. Give it the arms, their
speeds and a program, and it:

- works out when the cruising pattern repeats, as an exact fraction;
- adjusts the slowdown so that the cars return to their platforms, within each wheel's braking limit;
- reports the strongest force on each seat, and any cars, columns, arms, posts or fence that clash or
  nearly do;
- draws an animated SVG, with the seats' paths, force arrows, a rider's-eye inset, a clock, a scale
  bar, and charts of the rider's force and of up to twelve wheels' speeds.

## Running it

Build it with `stet build`, and then:

    tmp/main examples/cottages.json -o tmp/cottages.svg
    tmp/main examples/crowded.json -o tmp/crowded.svg --seat "Hut 1.3 seat 2"
    tmp/main examples/fenced.json -o tmp/fenced.svg

The first prints [this report](examples/cottages.txt), the second finds a clash, and the third has
every kind of part. Open the SVG in a web browser to see it move. In the inset, the lantern and the
ball show how the rider is thrown.

| Option | |
|-|-|
| `-o FILE` | Saves the picture. Without it, only the report is printed. It can't be the ride file or standard output, but `/dev/null` always works. |
| `--seat NAME` | The seat that the inset looks from. The default is the first. |
| `--sample-ms N` | Samples clearances every N milliseconds, and peak forces at least as often. The default is 2. |
| `--top N` | The report lists just the N tightest findings, and says how many more there are. A clash is never left out, so if there are more than N clashes, it lists them all. N is a whole number, at least 1. The heading's counts, the warning, the picture and the exit code don't change. |

| Exit code | |
|-|-|
| 0 | No checked pair touches, at a sample or between samples. |
| 1 | Some parts clash. |
| 2 | There's a mistake in the ride file or the options. |
| 3 | The report or the picture couldn't be written. |
| 4 | No clash was found, but one could hide between samples. The report and the picture both warn of it. Try a smaller `--sample-ms`, or widen the gap. |

2 and 3 come before the others.

The report says how much less a gap may be between samples. If that could bring a pair with no finding
below `clearance_mm`, the report and the picture say "WARNING: that's enough to hide a near miss." That
doesn't change the exit code. If a clash could hide too, only its warning is given.

## The ride file

```json
{
  "name": "Two Cottages",
  "program": { "start_s": 4, "cruise_s": 20, "stop_s": 5 },
  "wheel": {
    "name": "turntable", "rpm": 4, "braking_limit": 1, "repeat": 2,
    "arms": [{ "length_mm": 150, "wheel": {
      "name": "spinner", "rpm": "-40/3", "braking_limit": 3,
      "arms": [{ "length_mm": 60, "car": { "name": "Rose", "radius_mm": 35 } }]
    } }]
  }
}
```

| Field | Meaning | Default |
|-|-|-|
| `clearance_mm` | Parts that pass closer than this have a near miss. | 5 |
| `scale` | Forces are given for a ride this many times the model's size, at the same rpm. | 1 |
| `posts` | Fixed circles, each with a `name`, `x_mm`, `y_mm` and `radius_mm`. From the ride's middle, x runs right in the picture, where `angle_deg` 0 points, and y runs up. | none |
| `fence_radius_mm` | A circular fence about the ride's middle. | none |
| **Program** | | |
| `start_s` | How long each wheel takes to reach its speed. | |
| `cruise_s` | How long all the wheels then run at full speed. | |
| `stop_s` | The least that the slowdown may last. | |
| **Wheel** | | |
| `rpm` | Its speed on the arm that carries it: a number, or a fraction in quotes. Negative is clockwise from above. | |
| `braking_limit` | The most speed that it may lose in a second, in rpm. | |
| `arms` | Evenly spaced, counterclockwise. Each has a `length_mm`, and a `car` or a `wheel`. | |
| `repeat` | How many times the list of arms goes round the wheel. | 1 |
| `loading_positions` | How many evenly spaced angles it may stop at. It must divide `repeat`. | 1 |
| `wait_s` | How long it stands still before it starts. | 0 |
| `angle_deg` | Where its first arm points at loading, counterclockwise from the arm that carries it. | 0 |
| `column_radius_mm` | Stands a round column on each copy's hub. | none |
| **Arm** | | |
| `width_mm` | The arm covers everything within half this of the line from its hub to its end. | 0 |
| **Car** | | |
| `radius_mm` | A circle that holds the whole car. | |
| `color` | Such as `"#ef6f7b"`. | chosen for you |
| `seats` | Each has `out_mm` and `left_mm` from the car's middle, and `facing_deg` to the left of straight out. | one in the middle |

Cars are numbered by their arms, so Rose 2.1 is on the first arm of the wheel on the second arm. A car
with several seats has "Rose 2.1 seat 1" and so on. A ride in which two seats would get the same name
is refused.

Cars, columns, arms, posts and the fence are all *parts*. "arm 2.1" carries Rose 2.1. A column is
"main column", or "column 2" for the wheel on arm 2. A post has its given name, and the fence is
"fence". A ride is refused if two parts would get the same name.

## What's checked

- Every two cars.
- Each car against the arms of each wheel that's nested at least as deeply as the one that carries it.
- Each car, column and arm against each post and the fence. The gap to the fence is its radius less
  the part's farthest reach from the middle, so a part that's wholly outside clashes.
- Each column against each car and each other column.
- Each column against the arms of each wheel that's nested at least as deeply as its own.

These pairs **aren't checked**, and can pass through each other without being reported:

- Two arms.
- A car or a column, and the arms of a wheel that's nested less deeply than its own, which pass
  underneath.
- A car and the arms of the very copy of a wheel that carries it, or any arms on its own axle.
- A column and anything on its own axle. Wheels and cars that are joined only by arms of length 0
  share an axle, and a wheel's column and arms are on that wheel's axle.
- Two posts, or a post and the fence.

## Limits

- **Braking.** A braking limit is each wheel's own, in rpm per second, measured against the arm that
  carries it. It doesn't limit the force on a rider. Each wheel brakes by its own plan, so meshing
  wheels can fall out of step in the slowdown. Any clash that this causes is reported.
- **Landing.** By default, each car returns to its own platform. With several `loading_positions`, it
  may stop at an identical car's. A ride is refused if its wheels can't all land in a slowdown of up
  to a day, and the refusal names the first wheel in the file that couldn't in exactly a day.
- **Clashes.** Parts are compared as they're seen from above, with no heights. A car is taken as a
  circle, and a hub without a column has no size.
- **Numbers** have up to three decimal places and go up to a million, but times stop at a day,
  `repeat` at 1,000 and angles at ±360. A speed may have six places, and in lowest terms its top and
  bottom go up to a million. Wheels nest up to about 40 deep.
- **Size.** A ride's size has no limit, apart from time and memory. A dozen cars take under a second.
  Every two are checked, so a thousand on one wheel take about a minute, and 4,000 take 0.7 GB. On
  nested wheels they're checked against arms too, which takes three or four times as long and three
  times the memory. An hour of the first example makes a 129 MB picture.
- **The view from above.** A ride's *reach* is the farthest that a car, column or arm would extend
  from the middle with every arm stretched out. Posts and the fence widen the view only to twice that,
  plus the usual margin. What lies beyond is cut off, and parts that are wholly cut off are counted, as
  in "2 parts are out of view." They're still checked and reported.
- **Trails** end within 3 pixels of their seats in Chromium, throughout an hour's cruise. The error
  doesn't build up as a ride goes on, and no limit is known. The longest that's been tried is six hours.
- **Frames** are at least 10 ms apart. Where nested speeds add up to over 100 rpm the animation cuts
  corners, and at 6,000 rpm a car seems to stand still. The jolt of a start or stop under 0.1 s may be
  drawn too weak or not at all, though the report has it. If a seat's peak is more than 10% above the
  strongest force that's drawn for it, a warning below the force chart gives the strongest such peak:
  "Too brief to draw: 25.628 g on Hut 1 at 17.005 s."

## What's proved, and what's tested

Proved, for every ride that's accepted:

- No wheel, car, column or arm is left out, however often it's repeated. Each wheel is planned with
  its own speed, wait, braking limit and loading positions.
- Every car, column, post and fence is sampled, with its own radius. So is every arm, with its own
  width.
- No two seats have the same name, and nor do two parts.
- The pairs under "What's checked" are sampled, and no others. That always includes every two cars.
  A column's pairs, and those of a car and an arm, depend on each part's wheel, its axle and how deeply
  it's nested, which are only tested.
- In the plan, each wheel takes `start_s` to start. The cruise begins as the last one reaches its
  speed, and lasts `cruise_s`.
- The plan lands each wheel exactly on a loading position as the ride ends.
- In the plan, no wheel ever loses speed faster than its braking limit.
- No shorter slowdown, in whole milliseconds and no less than `stop_s`, could land every wheel within
  its limit, with braking that eases in and out in the same way. Planning gives up only if no
  slowdown of up to a day could.
- The repeat time is exact. The file's wheels have all made whole turns at its multiples, and at no
  other time.
- The samples run from the ride's start to its end, at most `--sample-ms` apart.
- If a checked pair's measured gap is zero or less at any sample, the report says "CLASH" with both
  names, whatever `--top` is, unless printing itself fails.
- A run that doesn't stop with 2 or 3 exits with 1 if there's such a clash. If there's none, it exits
  with 4 if some measured gap is within the *blind spot*, and otherwise with 0. The blind spot is the
  report's figure for how much smaller a gap could be between samples.
- `--top N` picks from the start of the whole list of findings. It picks N if there are that many, and
  any beyond N are clashes. Those picked and those left out add up to all the clashes and near misses.
  That the list has the tightest first is only tested.

Also proved: the picture is the only file that's ever written. It's written only after the ride file
was accepted, and after the system has said that `-o` isn't the ride file, and isn't standard output
unless it's `/dev/null`. A preview with `-o` exits with 0, 1 or 4 only if that file was saved.

The proofs stop where floating point begins, and don't rule out a panic or running out of memory.
Only tested:

- That the motion follows the plan. Each wheel's angle adds up from its speed, it brakes within its
  limit, and every car ends on a platform.
- Each arm's length, and where each part and seat is, against a plain model of the ride file.
- That the forces are those of each seat's path. On rides of up to 120 rpm, no force passes a seat's
  peak by 1%, however quick the ramps.
- Measuring a gap, and finding the near misses. The pairs, their gaps and their order are compared
  with a plain model, on random rides with every kind of part.
- That no gap shrinks between samples by more than the blind spot. So what exit code 0 says about the
  time between samples is only tested too.
- That the report prints the figures that were worked out, such as the repeat time, the slowdown, the
  gaps, the heading's counts and the number that's "not listed", and that it prints the near misses.
- That columns, posts, the fence and widths don't change the plan, the forces or two cars' gap.
- That the report follows `--top`, which changes nothing else in it, and nothing in the picture.
- That a ride which can't land is refused within two seconds, and which wheel is named.
- That an `-o` which is standard output is refused before the report is printed.
- Reading the ride file and the options, refusing their mistakes, and making up the parts' names.
- That the report and the picture warn of a hidden clash or near miss together, and that a pair which
  closer samples find too close is listed or warned of.
- The warning of a force that's too brief to draw, the view's scale, and what it cuts off, each on
  random rides.
- The picture. Tests play its animation with a small viewer of their own, and compare the arms,
  roofs, columns, posts, fence, arrows, trails, alerts, inset, charts, clock and scale bar with the
  motion, mostly on the examples. Where Chromium is installed, test/browser.py checks in it that the
  labels and posts' names fit, that the key is readable, and that one car and the clock move as they
  should. test/trails.py checks a trail's pixels through an hour's ride, and slow/any_trail.py, which
  is run by hand, does so for twelve more. No test looks at the scenery.
