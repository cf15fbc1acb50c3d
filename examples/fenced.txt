Cottage Carousel: 12 cars, 12 seats

Cruise: the pattern repeats every 120/7 s (about 17.143 s).
  turntable: 7/2 rpm, 1 turn in that time
  garden wheel: -35/2 rpm, 5 turns in that time

Slowdown: from 31 s to 43.697 s, which is 6.697 s longer than asked.
  turntable: brakes for the last 5.251 s at up to 1.000 rpm/s (limit 1), and lands after 2 1/4 turns
  garden wheel: brakes for the last 9.823 s at up to 2.672 rpm/s (limit 3), and lands after 10 turns

Strongest sideways forces, at 24 times the model's size:
  Rose 1.1: 0.665 g at 7.928 s (top speed on the model 240 mm/s)
  Primrose 1.2: 0.665 g at 9.07 s (top speed on the model 240 mm/s)
  Bluebell 1.3: 0.665 g at 10.214 s (top speed on the model 240 mm/s)
  Rose 2.1: 0.665 g at 7.928 s (top speed on the model 240 mm/s)
  Primrose 2.2: 0.665 g at 9.07 s (top speed on the model 240 mm/s)
  Bluebell 2.3: 0.665 g at 10.214 s (top speed on the model 240 mm/s)
  Rose 3.1: 0.665 g at 7.928 s (top speed on the model 240 mm/s)
  Primrose 3.2: 0.665 g at 9.07 s (top speed on the model 240 mm/s)
  Bluebell 3.3: 0.665 g at 10.214 s (top speed on the model 240 mm/s)
  Rose 4.1: 0.665 g at 7.928 s (top speed on the model 240 mm/s)
  Primrose 4.2: 0.665 g at 9.07 s (top speed on the model 240 mm/s)
  Bluebell 4.3: 0.665 g at 10.214 s (top speed on the model 240 mm/s)

Clearance: 0 clashes and 0 near misses, with 8 mm wanted.
  closest: Rose 1.1 and main column are 10 mm apart at 6.194 s
  Sampled every 2 ms. A gap may be up to 0.552 mm less in between.
