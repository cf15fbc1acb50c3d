# Spinning Ride Preview

This command is for a model maker who is designing a fairground ride with arms that turn on other arms.
You describe the arms, their speeds, and how the ride starts and stops. It plans a slowdown that brings
the cars back to their platforms, and tells you when the ride's pattern repeats, what force each rider
feels and whether anything collides. It can also draw the ride as an animated picture.

## A first ride

In examples/two-cottages.json, a turntable has two arms. Each carries a small wheel, which swings a
cottage round the other way.

```json
{
  "name": "Two Cottages",
  "program": { "start_s": 4, "cruise_s": 20, "stop_s": 5 },
  "wheel": {
    "name": "turntable", "rpm": 4, "braking_limit": 1, "repeat": 2,
    "arms": [{ "length_mm": 150, "wheel": {
      "name": "spinner", "rpm": "-40/3", "braking_limit": 3,
      "arms": [{ "length_mm": 60, "car": { "name": "Rose", "radius_mm": 35 } }]
    } }]
  }
}
```

Build the program, and run it on that file:

```sh
stet build
tmp/main examples/two-cottages.json -o tmp/two-cottages.svg
```

It prints this report:

```text
Two Cottages: 2 cars, 2 seats

Cruise: the pattern repeats every 45 s.
  turntable: 4 rpm, 3 turns in that time
  spinner: -40/3 rpm, 10 turns in that time

Slowdown: from 24 s to 36.834 s, which is 7.834 s longer than asked.
  turntable: brakes for the last 9.668 s at up to 0.621 rpm/s (limit 1), and lands after 2 turns
  spinner: brakes for the last 6.668 s at up to 2.999 rpm/s (limit 3), and lands after 7 turns

Strongest sideways forces, on the model:
  Rose 1.1: 0.0086 g at 28.854 s (top speed on the model 121 mm/s)
  Rose 2.1: 0.0086 g at 28.854 s (top speed on the model 121 mm/s)

Clearance: 0 clashes and 0 near misses, with 5 mm wanted.
  closest: Rose 1.1 and Rose 2.1 are 110 mm apart at 4.25 s
  Sampled every 2 ms. A gap may be up to 0.344 mm less in between.
```

The slowdown takes longer than the 5 s that was asked for, because the wheels couldn't both land any
sooner within their braking limits. The two cottages stay well clear of each other.

Open tmp/two-cottages.svg in a web browser to see the ride move. It's shown from above, with each
seat's path, an arrow for its force, a clock and a scale bar. An inset gives one rider's view, in which
a lantern and a ball show how that rider is thrown. Below it are charts of the rider's force and of up
to twelve wheels' speeds.

There are three larger examples. The first prints [this report](examples/cottages.txt), the second has
two cars that collide, and the third has columns, posts and a fence.

    tmp/main examples/cottages.json -o tmp/cottages.svg
    tmp/main examples/crowded.json -o tmp/crowded.svg --seat "Hut 1.3 seat 2"
    tmp/main examples/fenced.json -o tmp/fenced.svg

## Clashes and near misses

A ride's *parts* are its cars and arms, and any columns, posts and fence. A *checked pair* is two parts
whose gap the program measures, such as any two cars. [What's checked](#whats-checked) lists them all.
It measures those gaps at moments called *samples*, which are 2 ms apart unless you ask otherwise.

A pair that touches or overlaps has a *clash*. One that only comes closer than the ride's
`clearance_mm` has a *near miss*, and one that's exactly that far apart is clear. Each clash or near
miss is a *finding*. The report lists each such pair once, at its closest, with the tightest first. If
there are no findings, it gives the closest pair.

The *blind spot* is the most that a gap could shrink between samples. The report gives it, rounded up
to a thousandth of a millimeter, and warns if it's wide enough to matter:

- "WARNING: that's enough to hide a clash." means that some pair doesn't clash, but has a gap that's no
  wider than the blind spot. This goes by the blind spot before it's rounded. So if that's 0.6283 mm,
  the report says 0.629 mm, and a gap of 0.628 mm exits with 4, but one of 0.629 mm exits with 0.
- "WARNING: that's enough to hide a near miss." means that a pair with no finding could come closer
  than `clearance_mm`. This doesn't change the exit code, and is left out if a clash could hide too.

## Options and exit codes

| Option | What it does |
|-|-|
| `-o FILE`, `--out FILE` | Saves the picture. Without it, only the report is printed. It can't be the ride file or standard output, but `/dev/null` always works. |
| `--seat NAME` | The seat that the inset looks from. The default is the first. |
| `--sample-ms N` | Samples clearances every N milliseconds, and peak forces at least as often. The default is 2. |
| `--top N` | Lists just the N tightest findings, and says how many more there are. A clash is never left out, so if there are more than N clashes, it lists them all. N is a whole number, at least 1. The rest of the report, the picture and the exit code don't change. |
| `-h`, `--help` | Lists these options. |

| Exit code | What it means |
|-|-|
| 0 | No checked pair touches, at a sample or between samples. |
| 1 | Some parts clash. |
| 2 | There's a mistake in the ride file or the options. |
| 3 | The report or the picture couldn't be written. |
| 4 | No clash was found, but one could hide between samples. The report and the picture both warn of it. Try a smaller `--sample-ms`, or widen the gap. |

If more than one applies, 2 and 3 come before the others.

## The ride file

A ride file is JSON, with a `name`, a `program` and the main `wheel`. Each wheel and car has a `name`
too. A field with no default is required.

| Field | Meaning | Default |
|-|-|-|
| **Ride** | | |
| `clearance_mm` | Parts that pass closer than this have a near miss. | 5 |
| `scale` | Forces are given for a ride this many times the model's size, at the same rpm. | 1 |
| `posts` | Fixed circles, each with a `name`, `x_mm`, `y_mm` and `radius_mm`. From the ride's middle, x runs right in the picture, where `angle_deg` 0 points, and y runs up. | none |
| `fence_radius_mm` | A circular fence about the ride's middle. | none |
| **Program** | | |
| `start_s` | How long each wheel takes to reach its speed. | |
| `cruise_s` | How long all the wheels then run at full speed. | |
| `stop_s` | The least that the slowdown may last. | |
| **Wheel** | | |
| `rpm` | Its speed on the arm that carries it: a number, or a fraction in quotes. Negative is clockwise from above. | |
| `braking_limit` | The most speed that it may lose in a second, in rpm. | |
| `arms` | Evenly spaced, counterclockwise. Each has a `length_mm`, and a `car` or a `wheel`. | |
| `repeat` | How many times the list of arms goes round the wheel. | 1 |
| `loading_positions` | How many evenly spaced angles it may stop at. It must divide `repeat`. | 1 |
| `wait_s` | How long it stands still before it starts. | 0 |
| `angle_deg` | Where its first arm points at loading, counterclockwise from the arm that carries it. | 0 |
| `column_radius_mm` | Stands a round column on each copy's hub. | none |
| **Arm** | | |
| `width_mm` | The arm covers everything within half this of the line from its hub to its end. | 0 |
| **Car** | | |
| `radius_mm` | A circle that holds the whole car. | |
| `color` | Such as `"#ef6f7b"`. | chosen for you |
| `seats` | Each has `out_mm` and `left_mm` from the car's middle, and `facing_deg` to the left of straight out. | one in the middle |

Cars are numbered by their arms, so Rose 2.1 is on the first arm of the wheel on the second arm. A car
with several seats has "Rose 2.1 seat 1" and so on. A ride in which two seats would get the same name
is refused.

The arm that carries Rose 2.1 is "arm 2.1". A column is "main column", or "column 2" for the wheel on
arm 2. A post has its given name, and the fence is "fence". A ride is refused if two parts would get
the same name.

## What's checked

These are the checked pairs:

- Every two cars.
- Each car against the arms of each wheel that's nested at least as deeply as the one that carries it.
- Each car, column and arm against each post and the fence. The gap to the fence is its radius less
  the part's farthest reach from the middle, so a part that's wholly outside clashes.
- Each column against each car and each other column.
- Each column against the arms of each wheel that's nested at least as deeply as its own.

These pairs **aren't checked**, and can pass through each other without being reported:

- Two arms.
- A car or a column, and the arms of a wheel that's nested less deeply than its own, which pass
  underneath.
- A car and the arms of the very copy of a wheel that carries it, or any arms on its own axle.
- A column and anything on its own axle. Wheels and cars that are joined only by arms of length 0
  share an axle, and a wheel's column and arms are on that wheel's axle.
- Two posts, or a post and the fence.

## Limits

- **Braking.** A braking limit is each wheel's own, in rpm per second, measured against the arm that
  carries it. It doesn't limit the force on a rider. Each wheel brakes by its own plan, so meshing
  wheels can fall out of step in the slowdown. Any clash that this causes is reported.
- **Landing.** By default, each car returns to its own platform. With several `loading_positions`, it
  may stop at an identical car's. A ride is refused if its wheels can't all land in a slowdown of up
  to a day, and the refusal names the first wheel in the file that couldn't in exactly a day.
- **Clashes.** Parts are compared as they're seen from above, with no heights. A car is taken as a
  circle, and a hub without a column has no size.
- **Numbers** have up to three decimal places and go up to a million, but times stop at a day,
  `repeat` at 1,000 and angles at ±360. A speed may have six places, and in lowest terms its top and
  bottom go up to a million. Wheels nest up to 128 deep.
- **Size.** A ride's size has no limit, apart from time and memory. A dozen cars take under a second.
  Every two are checked, so a thousand on one wheel take about a minute, and 4,000 take 0.7 GB. On
  nested wheels they're checked against arms too, which takes three or four times as long and three
  times the memory. An hour of the first example makes a 129 MB picture.
- **The view from above.** A ride's *reach* is the farthest that a car, column or arm would extend
  from the middle with every arm stretched out. Posts and the fence widen the view only to twice that,
  plus the usual margin. What lies beyond is cut off, and parts that are wholly cut off are counted, as
  in "2 parts are out of view." They're still checked and reported.
- **Trails** end within 3 pixels of their seats in Chromium, throughout an hour's cruise. The error
  doesn't build up as a ride goes on, and no limit is known. The longest that's been tried is six hours.
- **Frames** are at least 10 ms apart. Where nested speeds add up to over 100 rpm the animation cuts
  corners, and at 6,000 rpm a car seems to stand still. The jolt of a start or stop under 0.1 s may be
  drawn too weak or not at all, though the report has it. If a seat's peak is more than 10% above the
  strongest force that's drawn for it, a warning below the force chart gives the strongest such peak:
  "Too brief to draw: 25.628 g on Hut 1 at 17.005 s."

## What's proved, and what's only tested

What's *proved* holds for every ride that's accepted, and `stet prove` checks that it does. What's
*only tested* has been tried on examples and random rides. The proofs stop where floating point begins,
and don't rule out a crash or running out of memory.

### The cars land on their platforms

It's proved that the plan lands each wheel exactly on a loading position as the ride ends, and that no
wheel in it ever loses speed faster than its braking limit. No shorter slowdown, in whole milliseconds
and no less than `stop_s`, could do that with braking that eases in and out in the same way. Planning
gives up only if no slowdown of up to a day could.

It's also proved that each wheel is planned with its own speed, wait, braking limit and loading
positions, and takes `start_s` to start. The cruise begins as the last one reaches its speed, and lasts
`cruise_s`.

It's only tested that the motion follows the plan, that the report prints the plan's figures, and that
a ride which can't land is refused within two seconds, with the right wheel named.

### The repeat time is exact

It's proved that the wheels have all made whole turns at each multiple of the repeat time, and at no
other time. Printing it is only tested.

### Clashes are reported

These things are proved:

- No wheel, car, column, arm, post or fence is left out, however often it's repeated. Each part is
  sampled with its own radius or width.
- The checked pairs are sampled, and no others. That always includes every two cars.
- The samples run from the ride's start to its end, at most `--sample-ms` apart.
- If a checked pair's measured gap is zero or less at any sample, the report says "CLASH" with both
  names, whatever `--top` is, unless printing itself fails.
- No two parts have the same name, and nor do two seats.
- `--top N` picks from the start of the whole list of findings. It picks N if there are that many, and
  any beyond N are clashes. Those picked and those left out add up to all the findings.

Where each part is, what it's named and how wide a gap is are only tested, against a plain model of the
ride file. So are each part's wheel, its axle and how deeply it's nested, which decide a column's pairs
and those of a car and an arm. It's also only tested that near misses are found and printed, that the
tightest finding comes first, that the report prints the right gaps and counts, and that `--top`
shortens its list and changes nothing else.

### Exit code 0 means that no checked pair touches

It's proved that a run which doesn't stop with 2 or 3 exits with 1 if a checked pair clashes at a
sample. If none does, it exits with 4 if some measured gap is no wider than the blind spot, before
that's rounded up for the report, and otherwise with 0.

It's only tested that no gap shrinks between samples by more than the blind spot. So what exit code 0
says about the time between samples is only tested too. Tests also check that a pair which closer
samples find too close is listed or warned of, and that the report and the picture warn together.

### The forces and the picture match the motion

All of this is only tested. The forces are compared with each seat's path, and that with a plain model.
On rides of up to 120 rpm, no force passes a seat's reported peak by 1%, however quickly the ride starts
or stops. Columns, posts, the fence and arms' widths don't change the plan, the forces or two cars' gap.

Tests play the animation with a small viewer of their own. They compare the parts, arrows, trails,
alerts, inset, charts, clock and scale bar with the motion, mostly on the examples. The view's scale,
what it cuts off and the warning of a force that's too brief to draw are tried on random rides. Where
Chromium is installed, scripts check in it that the labels fit and can be read, that one car and the
clock move as they should, and that a trail stays with its seat for an hour. No test looks at the
scenery.

### Your ride file is safe

It's proved that the picture is the only file that's ever written. It's written only after the ride file
was accepted, and after the system has said that `-o` isn't the ride file, and isn't standard output
unless it's `/dev/null`. A preview with `-o` exits with 0, 1 or 4 only if the picture was saved.

Reading the ride file and the options, and refusing their mistakes, are only tested. So is refusing an
`-o` that's standard output before the report is printed.

## Working on the program

[NOTES.md](NOTES.md) has the rules that a change has to keep. Check one with `stet prove --thorough`,
and then `stet test --thorough --scripts`.

| Module in src/, or path | What it does |
|-|-|
| `main` | Reads the options, runs the rest and chooses the exit code. |
| `design`, `speed` | Read the ride file. |
| `schedule`, `slowdown`, `repeat` | Plan the ride, and work out its repeat time. |
| `assembly`, `inventory`, `ride` | Put the wheels together, list the parts, and hold both with the plan. |
| `motion`, `snapshot`, `bounds`, `forces` | Work out how everything moves, and what riders feel. |
| `part`, `sampling`, `clearance`, `blind_spot` | Choose the checked pairs, and sample their gaps. |
| `report`, src/picture/ | Write the report, and draw the picture, starting from `page`. |
| src/command/ | Tests the whole command, with a file for each subject. |
| `sketches`, `probes` | Give the other tests their rides, and ways to measure them. |
| test/ | Runs the built program, for what needs a real browser, pipe or clock. |
| slow/any_trail.py | Checks the trails of twelve more hour-long rides. Run it by hand. |
