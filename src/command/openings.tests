// What each test ride's report says before its section on clearance. `expect_report` checks these
// too, but they aren't what its tests are about.

pub const two_huts = """
  Two Huts: 2 cars, 2 seats

  Cruise: the pattern repeats every 12 s.
    base: 5 rpm, 1 turn in that time

  Slowdown: from 3 s to 13.25 s, which is 9.25 s longer than asked.
    base: brakes for the last 1.500 s at up to 5.000 rpm/s (limit 5), and lands after 1 turn

  Strongest sideways forces, on the model:
    Hut 1: 0.0080 g at 0.502 s (top speed on the model 52 mm/s)
    Hut 1 seat 2: 0.016 g at 0.506 s (top speed on the model 105 mm/s)
  """
