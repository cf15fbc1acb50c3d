# Notes

## Open questions about the spec
None.

## Rules that must always hold
1. Every wheel finishes exactly on a loading position, so every car ends at a platform.
2. No wheel ever slows down faster than its braking limit.
3. The repeat time is exact: every wheel has then made a whole number of turns, and at no earlier
   time have they all.
4. If a checked pair of parts touches at any sample, the report says CLASH and names both, whatever
   `--top` is.
5. The forces that are shown are those of the motion that is shown.
6. A ride file with a mistake in it is refused with a reason, and is never overwritten.
7. Exit code 0 means that no checked pair touches, at a sample or between samples.
8. The picture warns of a hidden clash or near miss exactly when the report does, and its clock,
   seconds and scale bar are true to the motion that is shown.
9. No two seats have the same name. Nor do two parts.
10. Columns, posts, the fence and arms' widths never change the plan or the forces, and never remove
    a clash between cars.
11. On every ride, a car is checked against every other part, except its own wheel's arms, arms that
    pass underneath, and the columns and arms on its own axle.
12. The findings that are listed and the number that's left out add up to the heading's counts.
    Without `--top`, the report leaves none out.
13. `--top` changes only the report's list of findings and its "more not listed" line. The heading,
    the warning, the other sections, the picture and the exit code are the same for every N.
14. The picture warns if any seat's peak is more than 10% above the strongest force drawn for it.
15. Throughout an hour's cruise, each trail ends within 3 pixels of its seat, as Chromium draws it.

## Other rules
- Wheels ease in and out of both starting and braking, so forces never jump.
- All wheels come to rest at the same moment. Each keeps its speed for part of the slowdown, and
  then brakes as gently as will land it.
- The cruise begins when the last wheel to start has reached its speed.
- The repeat time waits for each car to be back in its own place, even if identical cars make the
  ride look the same sooner. A ride on which nothing turns has none.
- Gaps are rounded to a micrometer, and the half that an arm's width can leave is rounded up. Parts
  that just touch clash, and parts that are exactly `clearance_mm` apart are clear.
- Each pair is reported once, at its closest, and the tightest pair comes first. Equal gaps go by the
  later part, and then the earlier. A line names its earlier part first.
- Parts go in this order: cars, columns, arms, posts, fence. Within a kind they go by number (main,
  1, 1.1, 1.2, 2), and posts as listed.
- An arm of length 0 is still a part, and the wheel on it is still nested one deeper.
- Only a part that's there takes a name, so a post may be "fence" on a ride that has none.
- The report is printed before the picture is drawn. If one can't be written, the other still is,
  and the exit code is 3 even if cars clash.
- A terminal or a socket counts as standard output's file, so `-o` can't name it. `/dev/null` works by
  any name, even `/dev/stdout` when the report goes there.
- The picture is saved even if cars clash. It lists six findings at most, and counts the rest in the
  report's words, as in "1,200 more not listed."
- The page is 1,280 by 800, and grows taller if its right side needs the room.
- Text that wouldn't fit the picture is made smaller. In the speed chart's key, that's only a name
  that's wider than the chart, and never one of up to 16 letters.
- The speed chart has the file's first twelve wheels, and is scaled to the fastest of those. Its key
  says how many are left out. Wheels that turn alike share a track, so each line also has one dot.
- A force is the horizontal push that the rider feels, opposite to the seat's acceleration, in g.
- Forces and braking figures have three decimal places, or up to six if it takes that to show two
  figures. A full-size arrow stands for the strongest force in any frame, and at least 0.00001 g.
  At that force, the middle of the inset's ball is on the rim of its dish.
- The animation rests for 2 s after the ride, and then starts again. Its alerts show for 0.2 s
  either side of a near miss or a clash. Every car is drawn as a cottage.
- From above, an arm with no width is a spoke that isn't to scale. Columns and posts are see-through.
- From above, cars' numbers are white with a dark edge, on top of all else. A small car's is just
  above it. A part that's too small to see still has an alert that shows.
- A post's name is above or below it, and moves out along a line if an earlier name is in the way.
- From above, posts and the fence are cut off at the deck's rim. One that's wholly cut off still widens
  the view to twice the reach, and has no name or alert there. The inset still shows such a post.
- A post that's partly cut off is named by what's left of it, or on top of it if it fills the view.
- In the inset, columns and posts run out of the top of the window, and the fence isn't shown. One
  that the rider is inside fills the view, but isn't drawn if it's a column on the car's own axle.
- The scale bar is 1, 2 or 5 times a power of ten millimeters on the model, whatever `scale` is.
- The clock gives each frame's time in seconds, to three places, so it moves a frame at a time.
- The charts are marked in round numbers of seconds up to the ride's end, and not in the rest.
- Peak forces are also sampled at least 32 times in each start and each braking, however short, and
  before anything has turned 2°, down to a step of 1 ms.
- "Too brief to draw" names the first seat among the missed peaks that print alike, whatever `--seat`
  is. A peak that's only 10% too high because it was rounded doesn't count.
- Frames are 10 to 50 ms apart. As far as that allows, nothing turns more than 6° between two, and
  each start and braking gets ten.
- An unknown field in the ride file is a mistake.
