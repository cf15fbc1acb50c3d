Crowded Village: 6 cars, 9 seats

Cruise: the pattern repeats every 180 s.
  village: 4 rpm, 12 turns in that time
  green: -28/3 rpm, 28 turns in that time
  millpond: 6 rpm, 18 turns in that time
  hill: -5 rpm, 15 turns in that time
  pivot: 15 rpm, 45 turns in that time

Slowdown: from 17 s to 33.5 s, which is 12.5 s longer than asked.
  village: brakes for the last 3.000 s at up to 2.000 rpm/s (limit 2), and lands after 2 turns
  green: brakes for the last 15.857 s at up to 0.883 rpm/s (limit 4), and lands after 3 2/3 turns
  millpond: brakes for the last 13.000 s at up to 0.692 rpm/s (limit 4), and lands after 2 1/2 turns
  hill: brakes for the last 15.000 s at up to 0.500 rpm/s (limit 4), and lands after 2 turns
  pivot: brakes for the last 13.000 s at up to 1.731 rpm/s (limit 6), and lands after 6 turns

Strongest sideways forces, at 20 times the model's size:
  Hut 1.1 seat 1: 0.115 g at 14.859 s (top speed on the model 115 mm/s)
  Hut 1.1 seat 2: 0.090 g at 8.424 s (top speed on the model 93 mm/s)
  Hut 1.2 seat 1: 0.115 g at 4.134 s (top speed on the model 115 mm/s)
  Hut 1.2 seat 2: 0.090 g at 4.147 s (top speed on the model 93 mm/s)
  Hut 1.3 seat 1: 0.115 g at 12.714 s (top speed on the model 115 mm/s)
  Hut 1.3 seat 2: 0.090 g at 6.279 s (top speed on the model 93 mm/s)
  Mill 2.1: 0.223 g at 9.503 s (top speed on the model 138 mm/s)
  Mill 2.2: 0.223 g at 4.498 s (top speed on the model 138 mm/s)
  Manor 3.1.1: 0.210 g at 21.463 s (top speed on the model 111 mm/s)

Clearance: 0 clashes and 3 near misses, with 10 mm wanted.
  near miss: Hut 1.1 and Mill 2.1 are 2.141 mm apart at 5.6 s
  near miss: Hut 1.3 and Mill 2.2 are 2.663 mm apart at 9.8 s
  near miss: Hut 1.2 and Mill 2.2 are 6.169 mm apart at 21 s
  Sampled every 700 ms. A gap may be up to 122.662 mm less in between.
  WARNING: that's enough to hide a clash.
