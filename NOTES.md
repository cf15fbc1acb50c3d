# Notes

## Rules that must always hold
1. Every wheel finishes exactly on a loading position, so every car ends at a platform.
2. No wheel ever slows down faster than its braking limit.
3. The repeat time is exact: every wheel has then made a whole number of turns, and at no earlier
   time have they all, even if identical cars make the ride look the same sooner.
4. A car is checked against every other part, except its own wheel's arms, arms that pass underneath,
   and the columns and arms on its own axle.
5. If a checked pair touches at any sample, the report says CLASH and names both parts. Exit code 0
   means that no checked pair touches, at a sample or between samples.
6. `--top` only shortens the report's list of findings, and never leaves out a clash. Those that are
   listed and the number that's "not listed" add up to the heading's counts.
7. Columns, posts, the fence and arms' widths never change the plan or the forces, and never remove
   a clash between cars.
8. The forces, the clock, the charts' seconds and the scale bar are true to the motion that's shown.
   If a seat's peak is more than 10% above the strongest force that's drawn for it, and not just
   because it was rounded, the picture says "Too brief to draw". It gives the strongest such peak, on
   the first seat among those that print alike, whatever `--seat` is.
9. The picture warns of a hidden clash or near miss exactly when the report does.
10. Throughout an hour's cruise, each trail ends within 3 pixels of its seat, as Chromium draws it.
11. No two seats have the same name. Nor do two parts.
12. A ride file with a mistake in it, such as an unknown field, is refused with a reason. The ride
    file is never overwritten.

## Other rules

### Motion and forces
- Wheels ease in and out of both starting and braking, so forces never jump.
- All wheels come to rest at the same moment. Each keeps its speed for part of the slowdown, and
  then brakes as gently as will land it.
- A ride on which nothing turns has no repeat time.
- A force is the horizontal push that the rider feels, opposite to the seat's acceleration.
- Peak forces are sampled at least 32 times in each start and each braking, however short, and
  before anything has turned 2°, down to a step of 1 ms.
- Forces and braking figures have three decimal places, or up to six if it takes that to show two
  figures.

### Parts and findings
- Gaps are rounded to a micrometer, and the half that an arm's width can leave is rounded up.
- Parts go in this order: cars, columns, arms, posts, fence. Within a kind they go by number (main,
  1, 1.1, 1.2, 2), and posts as listed. A finding names its earlier part first, and findings with
  equal gaps go by the later part, and then the earlier.
- An arm of length 0 is still a part, and the wheel on it is still nested one deeper.
- Only a part that's there takes a name, so a post may be "fence" on a ride that has none.

### Output
- The report is printed before the picture is drawn, and the picture is saved even if parts clash.
  If one of the two can't be written, the other still is.
- A terminal or a socket counts as standard output's file, so `-o` can't name it. `/dev/null` works by
  any name, even `/dev/stdout` when the report goes there.

### The page and its animation
- The page is 1,280 by 800, and grows taller if its right side needs the room.
- It lists six findings at most, and counts the rest in the report's words, as in "1,200 more not
  listed."
- Text that wouldn't fit is made smaller. In the speed chart's key, that's only a name that's wider
  than the chart, and never one of up to 16 letters.
- Frames are at most 50 ms apart. As far as the 10 ms limit allows, nothing turns more than 6° between
  two, and each start and braking gets ten. The clock gives each frame's time in seconds, to three
  places.
- The animation rests for 2 s after the ride, and then starts again. The charts are marked in round
  numbers of seconds up to the ride's end, and not in the rest.
- The speed chart has the file's first twelve wheels, and is scaled to the fastest of those. Its key
  says how many are left out. Wheels that turn alike share a track, so each line also has one dot.
- A full-size arrow stands for the strongest force in any frame, and at least 0.00001 g. At that force,
  the middle of the inset's ball is on the rim of its dish.
- Every car is drawn as a cottage.
- In the inset, columns and posts run out of the top of the window, and the fence isn't shown. One
  that the rider is inside fills the view, but isn't drawn if it's a column on the car's own axle.

### The view from above
- Alerts show for 0.2 s either side of a near miss or a clash, even on a part that's too small to see.
- An arm with no width is a spoke that isn't to scale. Columns and posts are see-through.
- Cars' numbers are white with a dark edge, on top of all else. A small car's is just above it.
- A post's name is above or below it, and moves out along a line if an earlier name is in the way. A
  post that's partly cut off is named by what's left of it, or on top of it if it fills the view.
- Posts and the fence are cut off at the deck's rim. One that's wholly cut off still widens the view
  to twice the reach, and has no name or alert there. The inset still shows such a post.
- The scale bar is 1, 2 or 5 times a power of ten millimeters on the model, whatever `scale` is.
