# Reviews

## 2027-01-08, at d3fe25c: no bug found

### What was tried
- 1,200 random rides, up to three wheels deep and with every kind of part, against a separate model
  in Python. The landings, braking limits, repeat times, peak forces, pairs, gaps and their order all
  agreed. None of the 419 that exited with 0 at a coarse step clashed at `--sample-ms 1`.
- `--top` on each of those, with N at and around the numbers of clashes and of findings. Only the list
  and its "more not listed" line changed. Also 0, -1, 1.0, blank and huge values, and the 24 given cases.
- Names with markup, emoji or 5,000 letters; the largest and smallest numbers; a fence at exactly 0 and
  `clearance_mm`; and ride files that were empty, cut short, doubled, piped in or replaced in a run.
- `-o` as the ride file through links, even one made during the run, and as a pipe or standard output.
  The report to a full disk.
- 1,000 cars (27 s), 3,000 posts (2 s), 300 wheels with unlike fractions (7 s) and a four-day program.
- Three pictures in Chromium, one of them 12 minutes into a ride.

### For the owner to decide
README.md gives each of these as a rule or a limit, but each could hurt a user.

1. **An arm can sweep through a car, and the ride passes.** Here the 300 mm arm crosses Hut 2, which is
   200 mm from its hub, on every turn. The report says "0 clashes and 0 near misses" and exits with 0.
   Neither it nor the picture says that arms aren't checked against cars. Should they?

   ```json
   {"name": "R", "program": {"start_s": 4, "cruise_s": 10, "stop_s": 5},
    "wheel": {"name": "w", "rpm": 4, "braking_limit": 1, "arms": [
      {"length_mm": 100, "wheel": {"name": "s", "rpm": 12, "braking_limit": 3, "arms": [
        {"length_mm": 300, "width_mm": 20, "car": {"name": "Hut", "radius_mm": 30}}]}},
      {"length_mm": 100, "car": {"name": "Hut", "radius_mm": 30}}]}}
   ```

2. **A generous braking limit can give a violent stop, which the picture may not show.** Here the
   wheel brakes for just the last 0.006 s of a 3 s slowdown. The report gives 25.628 g, but the picture's
   force chart says "0 to 0.043 g", with no warning. With `"stop_s": 5`, the peak really is 0.043 g.
   Should the picture say when it has missed the report's peak?

   ```json
   {"name": "R", "scale": 24, "program": {"start_s": 4.01, "cruise_s": 10, "stop_s": 1},
    "wheel": {"name": "w", "rpm": 4, "braking_limit": 1000, "repeat": 2,
      "arms": [{"length_mm": 100, "car": {"name": "Hut", "radius_mm": 30}}]}}
   ```

3. **`--top` doesn't shorten a list of clashes.** With 24 cars of radius 30 mm on one wheel's 200 mm
   arms, `--top 3` prints all 24 clashes. The ticket asks for three and "21 more not listed.", but
   SPEC.md asks for every clash to be named. This is the open question in NOTES.md.

### Harmless
- README.md says that wheels nest "up to about 40 deep". 128 are accepted, and 129 are refused.
- With a 900 s cruise in examples/crowded.json, Chromium drew some of the faint whole paths about as
  bright as the trails. At 1.5 times the pixel density they were faint again.

## 2027-01-08, second review, at 2f63db9: no bug found

### What was tried
- 150 random rides played in Chromium, each from a random `--seat`, at 25 moments in the first and
  fourth loops. The seats, scale bar, arrows, gaze, clock and cars' clash alerts agreed with a separate
  model. So did the inset's ball, lantern, cottages and their order, columns and posts.
- Pictures of an hour's ride, 144 cars, 360 seats and 2,000 posts. Each was made within 12 s.
- About 90 odd spellings of speeds, numbers, colors and names, with repeated fields, nulls and other
  encodings. Each was read rightly or refused, and every picture was well-formed XML.
- Saves that were cut short or interrupted, which kept the old picture. Two runs saving to one file,
  a closed standard output, and `-o` as a folder or as the ride file on standard input.
- Wheels that mesh, cancel, share an axle, stand still, creep or turn at 6,000 rpm.

### For the owner to decide
Each follows the rules in README.md and NOTES.md, but could hurt a user. The first review's three
questions are still open.

1. **The slowdown that the program chooses can cause a clash.** These two wheels mesh like an egg
   beater, and are 54.853 mm clear while they keep in step. The plan brakes one for 12 s and the other
   for 6 s, so "Hut 1.1 and Hut 2.1 overlap by 26.052 mm at 23.596 s". Braking both for 6 s would land
   them clear, in the same time and within their limits. The clash is reported, but nothing says that
   the design could work. Should wheels be able to keep in step as they brake?

   ```json
   {"name": "R", "program": {"start_s": 4, "cruise_s": 10, "stop_s": 15},
    "wheel": {"name": "base", "rpm": 0, "braking_limit": 3, "arms": [
      {"length_mm": 60, "wheel": {"name": "a", "rpm": 10, "braking_limit": 10, "repeat": 2,
        "loading_positions": 2, "arms": [{"length_mm": 100, "car": {"name": "Hut", "radius_mm": 15}}]}},
      {"length_mm": 60, "wheel": {"name": "b", "rpm": -10, "braking_limit": 10, "repeat": 2,
        "angle_deg": 90, "arms": [{"length_mm": 100, "car": {"name": "Hut", "radius_mm": 15}}]}}]}}
   ```

2. **A near miss can hide between samples, with no warning.** With `--sample-ms 50`, this ride has
   "0 near misses" and a closest gap of 40.093 mm. At the default step, it has a near miss of
   39.465 mm, "too close 8 times". The only hint is the usual note on sampling. Should there be a
   warning, as there is for a hidden clash?

   ```json
   {"name": "R", "clearance_mm": 40, "program": {"start_s": 4, "cruise_s": 10, "stop_s": 5},
    "posts": [{"name": "pole", "x_mm": 27, "y_mm": 248, "radius_mm": 5}],
    "wheel": {"name": "w", "rpm": 30, "braking_limit": 20,
      "arms": [{"length_mm": 200, "car": {"name": "Hut", "radius_mm": 5}}]}}
   ```

### Harmless
- Late in a long, fast ride, Chromium draws a bright trail away from its seat. For one car on a 200 mm
  arm at 30 rpm, with an hour's cruise, it's 2 pixels off at 900 s, 74 at 2,700 s and across the deck at
  3,500 s. The SVG's own distances add up. An hour of examples/cottages.json was at most 6 pixels off.
- The faint paths that the first review saw turn bright do so with just a 180 s cruise in
  examples/fenced.json.
- `"rpm": true` is refused with "must be a string", though a number will do.
