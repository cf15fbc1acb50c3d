// What each test ride's report says before its section on clearance. `expect_report` checks these
// too, but they aren't what its tests are about.

pub const two_huts = """
  Two Huts: 2 cars, 2 seats

  Cruise: the pattern repeats every 12 s.
    base: 5 rpm, 1 turn in that time

  Slowdown: from 3 s to 13.25 s, which is 9.25 s longer than asked.
    base: brakes for the last 1.500 s at up to 5.000 rpm/s (limit 5), and lands after 1 turn

  Strongest sideways forces, on the model:
    Hut 1: 0.0080 g at 0.502 s (top speed on the model 52 mm/s)
    Hut 1 seat 2: 0.016 g at 0.506 s (top speed on the model 105 mm/s)
  """

pub const long_arm = """
  Long Arm: 2 cars, 2 seats

  Cruise: the pattern repeats every 15 s.
    w: 4 rpm, 1 turn in that time
    s: 12 rpm, 3 turns in that time

  Slowdown: from 14 s to 20 s, which is 1 s longer than asked.
    w: brakes for the last 6.000 s at up to 1.000 rpm/s (limit 1), and lands after 1 turn
    s: brakes for the last 6.000 s at up to 3.000 rpm/s (limit 3), and lands after 3 turns

  Strongest sideways forces, on the model:
    Hut 1.1: 0.088 g at 6.976 s (top speed on the model 545 mm/s)
    Hut 2: 0.0018 g at 3.836 s (top speed on the model 42 mm/s)
  """

pub const same_level = """
  Same Level: 2 cars, 2 seats

  Cruise: no wheel turns.

  Slowdown: from 3 s to 4 s.
    base: stands still
    east: stands still
    west: stands still

  Strongest sideways forces, on the model:
    Rose 1.1: 0.000 g at 0 s (top speed on the model 0 mm/s)
    Oak 2.1: 0.000 g at 0 s (top speed on the model 0 mm/s)
  """

pub const underneath = """
  Underneath: 2 cars, 2 seats

  Cruise: the pattern repeats every 6 s.
    base: 10 rpm, 1 turn in that time
    garden: 30 rpm, 3 turns in that time
    crown: 30 rpm, 3 turns in that time

  Slowdown: from 3 s to 6.875 s, which is 2.875 s longer than asked.
    base: brakes for the last 0.750 s at up to 20.000 rpm/s (limit 60), and lands after 1 turn
    garden: brakes for the last 0.750 s at up to 60.000 rpm/s (limit 60), and lands after 3 turns
    crown: brakes for the last 0.750 s at up to 60.000 rpm/s (limit 60), and lands after 3 turns

  Strongest sideways forces, on the model:
    Tower 1.1: 0.043 g at 6.488 s (top speed on the model 209 mm/s)
    Rose 1.2.1: 0.461 g at 1 s (top speed on the model 796 mm/s)
  """

pub const overreach = """
  Overreach: 2 cars, 2 seats

  Cruise: the pattern repeats every 6 s.
    turntable: 10 rpm, 1 turn in that time
    garden: -30 rpm, 3 turns in that time
    well: 0 rpm, 0 turns in that time

  Slowdown: from 3 s to 6.875 s, which is 2.875 s longer than asked.
    turntable: brakes for the last 0.750 s at up to 20.000 rpm/s (limit 60), and lands after 1 turn
    garden: brakes for the last 0.750 s at up to 60.000 rpm/s (limit 60), and lands after 3 turns
    well: stands still

  Strongest sideways forces, on the model:
    Rose 1.1: 0.062 g at 6.222 s (top speed on the model 314 mm/s)
    Tower 2.1: 0.013 g at 6.488 s (top speed on the model 63 mm/s)
  """

pub const one_axle = """
  One Axle: 2 cars, 2 seats

  Cruise: the pattern repeats every 12 s.
    base: 5 rpm, 1 turn in that time
    spinner: 25 rpm, 5 turns in that time

  Slowdown: from 3 s to 12.563 s, which is 8.563 s longer than asked.
    base: brakes for the last 0.126 s at up to 59.524 rpm/s (limit 60), and lands after 1 turn
    spinner: brakes for the last 4.926 s at up to 7.613 rpm/s (limit 60), and lands after 4 turns

  Strongest sideways forces, on the model:
    Tower 1.1: 0.000 g at 0 s (top speed on the model 0 mm/s)
    Rose 1.2: 0.101 g at 1 s (top speed on the model 314 mm/s)
  """

pub const spinner = """
  Spinner: 1 car, 1 seat

  Cruise: the pattern repeats every 2 s.
    spinner: 30 rpm, 1 turn in that time

  Slowdown: from 3 s to 4.875 s, which is 0.875 s longer than asked.
    spinner: brakes for the last 0.750 s at up to 60.000 rpm/s (limit 60), and lands after 2 turns

  Strongest sideways forces, on the model:
    Rose 1: 0.101 g at 1 s (top speed on the model 314 mm/s)
  """

pub const fenced = """
  Fenced: 4 cars, 4 seats

  Cruise: no wheel turns.

  Slowdown: from 3 s to 4 s.
    base: stands still

  Strongest sideways forces, on the model:
    Rose 1: 0.000 g at 0 s (top speed on the model 0 mm/s)
    Oak 2: 0.000 g at 0 s (top speed on the model 0 mm/s)
    Stray 3: 0.000 g at 0 s (top speed on the model 0 mm/s)
    Elm 4: 0.000 g at 0 s (top speed on the model 0 mm/s)
  """

pub const eight_huts = """
  Eight Huts: 8 cars, 8 seats

  Cruise: the pattern repeats every 15 s.
    turntable: 4 rpm, 1 turn in that time
    spinner: -12 rpm, 3 turns in that time

  Slowdown: from 14 s to 20 s, which is 1 s longer than asked.
    turntable: brakes for the last 6.000 s at up to 1.000 rpm/s (limit 1), and lands after 1 turn
    spinner: brakes for the last 6.000 s at up to 3.000 rpm/s (limit 3), and lands after 3 turns

  Strongest sideways forces, on the model:
    Hut 1.1: 0.0055 g at 6.97 s (top speed on the model 88 mm/s)
    Hut 1.2: 0.0055 g at 4.47 s (top speed on the model 88 mm/s)
    Hut 2.1: 0.0055 g at 6.97 s (top speed on the model 88 mm/s)
    Hut 2.2: 0.0055 g at 4.47 s (top speed on the model 88 mm/s)
    Hut 3.1: 0.0055 g at 6.97 s (top speed on the model 88 mm/s)
    Hut 3.2: 0.0055 g at 4.47 s (top speed on the model 88 mm/s)
    Hut 4.1: 0.0055 g at 6.97 s (top speed on the model 88 mm/s)
    Hut 4.2: 0.0055 g at 4.47 s (top speed on the model 88 mm/s)
  """

pub const posts = """
  Posts: 1 car, 1 seat

  Cruise: the pattern repeats every 15 s.
    turntable: 4 rpm, 1 turn in that time

  Slowdown: from 14 s to 20 s, which is 1 s longer than asked.
    turntable: brakes for the last 6.000 s at up to 1.000 rpm/s (limit 1), and lands after 1 turn

  Strongest sideways forces, on the model:
    Rose 1: 0.0018 g at 3.836 s (top speed on the model 42 mm/s)
  """

pub const pole = """
  Pole: 1 car, 1 seat

  Cruise: the pattern repeats every 2 s.
    w: 30 rpm, 1 turn in that time

  Slowdown: from 14 s to 19.125 s, which is 0.125 s longer than asked.
    w: brakes for the last 2.250 s at up to 20.000 rpm/s (limit 20), and lands after 8 turns

  Strongest sideways forces, on the model:
    Hut 1: 0.201 g at 4 s (top speed on the model 628 mm/s)
  """

pub const edge = """
  Edge: 2 cars, 2 seats

  Cruise: the pattern repeats every 2 s.
    w: 30 rpm, 1 turn in that time

  Slowdown: from 3 s to 4.875 s, which is 0.875 s longer than asked.
    w: brakes for the last 0.750 s at up to 60.000 rpm/s (limit 60), and lands after 2 turns

  Strongest sideways forces, on the model:
    Hut 1: 0.101 g at 1 s (top speed on the model 314 mm/s)
    Hut 2: 0.101 g at 1 s (top speed on the model 314 mm/s)
  """

pub const jolt = """
  Jolt: 2 cars, 2 seats

  Cruise: the pattern repeats every 15 s.
    w: 4 rpm, 1 turn in that time

  Slowdown: from 14.01 s to 17.008 s, which is 1.998 s longer than asked.
    w: brakes for the last 0.0060 s at up to 1000.000 rpm/s (limit 1000), and lands after 1 turn

  Strongest sideways forces, at 24 times the model's size:
    Hut 1: 25.628 g at 17.005 s (top speed on the model 42 mm/s)
    Hut 2: 25.628 g at 17.005 s (top speed on the model 42 mm/s)
  """

pub const lone_hut = """
  Lone Hut: 1 car, 1 seat

  Cruise: the pattern repeats every 40/9 s (about 4.444 s).
    turntable: -27/2 rpm, 1 turn in that time

  Slowdown: from 15.5 s to 24.653 s, which is 4.153 s longer than asked.
    turntable: brakes for the last 6.750 s at up to 3.000 rpm/s (limit 3), and lands after 4 turns

  Strongest sideways forces, at 12 times the model's size:
    Hut 1: 0.367 g at 5.5 s (top speed on the model 212 mm/s)
  """

pub const benches = """
  Benches: 4 cars, 8 seats

  Cruise: the pattern repeats every 10 s.
    turntable: 6 rpm, 1 turn in that time

  Slowdown: from 5 s to 10 s, which is 2 s longer than asked.
    turntable: brakes for the last 3.000 s at up to 3.000 rpm/s (limit 3), and lands after 3/4 of a turn

  Strongest sideways forces, at 24 times the model's size:
    Hut 1 seat 1: 0.124 g at 1.098 s (top speed on the model 66 mm/s)
    Hut 1 seat 2: 0.160 g at 1.098 s (top speed on the model 85 mm/s)
    Hut 2 seat 1: 0.124 g at 1.098 s (top speed on the model 66 mm/s)
    Hut 2 seat 2: 0.160 g at 1.098 s (top speed on the model 85 mm/s)
    Hut 3 seat 1: 0.124 g at 1.098 s (top speed on the model 66 mm/s)
    Hut 3 seat 2: 0.160 g at 1.098 s (top speed on the model 85 mm/s)
    Hut 4 seat 1: 0.124 g at 1.098 s (top speed on the model 66 mm/s)
    Hut 4 seat 2: 0.160 g at 1.098 s (top speed on the model 85 mm/s)
  """

pub const tight_ring = """
  Tight Ring: 4 cars, 4 seats

  Cruise: the pattern repeats every 15 s.
    turntable: 4 rpm, 1 turn in that time

  Slowdown: from 14 s to 20 s, which is 1 s longer than asked.
    turntable: brakes for the last 6.000 s at up to 1.000 rpm/s (limit 1), and lands after 1 turn

  Strongest sideways forces, on the model:
    Hut 1: 0.0018 g at 3.836 s (top speed on the model 42 mm/s)
    Hut 2: 0.0018 g at 3.836 s (top speed on the model 42 mm/s)
    Hut 3: 0.0018 g at 3.836 s (top speed on the model 42 mm/s)
    Hut 4: 0.0018 g at 3.836 s (top speed on the model 42 mm/s)
  """

pub const egg_beater = """
  Egg Beater: 4 cars, 4 seats

  Cruise: the pattern repeats every 6 s.
    base: 0 rpm, 0 turns in that time
    east: 10 rpm, 1 turn in that time
    west: -10 rpm, 1 turn in that time

  Slowdown: from 14 s to 29 s.
    base: stands still
    east: brakes for the last 12.000 s at up to 1.250 rpm/s (limit 10), and lands after 3 1/2 turns
    west: brakes for the last 6.000 s at up to 2.500 rpm/s (limit 10), and lands after 4 turns

  Strongest sideways forces, on the model:
    Hut 1.1: 0.011 g at 3.984 s (top speed on the model 105 mm/s)
    Hut 1.2: 0.011 g at 3.984 s (top speed on the model 105 mm/s)
    Hut 2.1: 0.011 g at 3.984 s (top speed on the model 105 mm/s)
    Hut 2.2: 0.011 g at 3.984 s (top speed on the model 105 mm/s)
  """
