# Reviews

## 2027-01-08, at d3fe25c: no bug found

### What was tried
- 1,200 random rides, up to three wheels deep and with every kind of part, against a separate model
  in Python. The landings, braking limits, repeat times, peak forces, pairs, gaps and their order all
  agreed. None of the 419 that exited with 0 at a coarse step clashed at `--sample-ms 1`.
- `--top` on each of those, with N at and around the numbers of clashes and of findings. Only the list
  and its "more not listed" line changed. Also 0, -1, 1.0, blank and huge values, and the 24 given cases.
- Names with markup, emoji or 5,000 letters; the largest and smallest numbers; a fence at exactly 0 and
  `clearance_mm`; and ride files that were empty, cut short, doubled, piped in or replaced in a run.
- `-o` as the ride file through links, even one made during the run, and as a pipe or standard output.
  The report to a full disk.
- 1,000 cars (27 s), 3,000 posts (2 s), 300 wheels with unlike fractions (7 s) and a four-day program.
- Three pictures in Chromium, one of them 12 minutes into a ride.

### For the owner to decide
README.md gives each of these as a rule or a limit, but each could hurt a user.

1. **An arm can sweep through a car, and the ride passes.** Here the 300 mm arm crosses Hut 2, which is
   200 mm from its hub, on every turn. The report says "0 clashes and 0 near misses" and exits with 0.
   Neither it nor the picture says that arms aren't checked against cars. Should they?

   ```json
   {"name": "R", "program": {"start_s": 4, "cruise_s": 10, "stop_s": 5},
    "wheel": {"name": "w", "rpm": 4, "braking_limit": 1, "arms": [
      {"length_mm": 100, "wheel": {"name": "s", "rpm": 12, "braking_limit": 3, "arms": [
        {"length_mm": 300, "width_mm": 20, "car": {"name": "Hut", "radius_mm": 30}}]}},
      {"length_mm": 100, "car": {"name": "Hut", "radius_mm": 30}}]}}
   ```

2. **A generous braking limit can give a violent stop, which the picture may not show.** Here the
   wheel brakes for just the last 0.006 s of a 3 s slowdown. The report gives 25.628 g, but the picture's
   force chart says "0 to 0.043 g", with no warning. With `"stop_s": 5`, the peak really is 0.043 g.
   Should the picture say when it has missed the report's peak?

   ```json
   {"name": "R", "scale": 24, "program": {"start_s": 4.01, "cruise_s": 10, "stop_s": 1},
    "wheel": {"name": "w", "rpm": 4, "braking_limit": 1000, "repeat": 2,
      "arms": [{"length_mm": 100, "car": {"name": "Hut", "radius_mm": 30}}]}}
   ```

3. **`--top` doesn't shorten a list of clashes.** With 24 cars of radius 30 mm on one wheel's 200 mm
   arms, `--top 3` prints all 24 clashes. The ticket asks for three and "21 more not listed.", but
   SPEC.md asks for every clash to be named. This is the open question in NOTES.md.

### Harmless
- README.md says that wheels nest "up to about 40 deep". 128 are accepted, and 129 are refused.
- With a 900 s cruise in examples/crowded.json, Chromium drew some of the faint whole paths about as
  bright as the trails. At 1.5 times the pixel density they were faint again.
