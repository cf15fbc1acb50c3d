Cottage Carousel: 12 cars, 12 seats

Cruise: the pattern repeats every 40/3 s (about 13.333 s).
  turntable: 9/2 rpm, 1 turn in that time
  garden wheel: -27/2 rpm, 3 turns in that time

Slowdown: from 27 s to 39.209 s, which is 6.209 s longer than asked.
  turntable: brakes for the last 6.751 s at up to 1.000 rpm/s (limit 1), and lands after 2 1/2 turns
  garden wheel: brakes for the last 7.196 s at up to 2.814 rpm/s (limit 3), and lands after 7 turns

Strongest sideways forces, at 24 times the model's size:
  Rose 1.1: 0.357 g at 8.942 s (top speed on the model 202 mm/s)
  Primrose 1.2: 0.357 g at 10.424 s (top speed on the model 202 mm/s)
  Bluebell 1.3: 0.357 g at 7.462 s (top speed on the model 202 mm/s)
  Rose 2.1: 0.357 g at 8.942 s (top speed on the model 202 mm/s)
  Primrose 2.2: 0.357 g at 10.424 s (top speed on the model 202 mm/s)
  Bluebell 2.3: 0.357 g at 7.462 s (top speed on the model 202 mm/s)
  Rose 3.1: 0.357 g at 8.942 s (top speed on the model 202 mm/s)
  Primrose 3.2: 0.357 g at 10.424 s (top speed on the model 202 mm/s)
  Bluebell 3.3: 0.357 g at 7.462 s (top speed on the model 202 mm/s)
  Rose 4.1: 0.357 g at 8.942 s (top speed on the model 202 mm/s)
  Primrose 4.2: 0.357 g at 10.424 s (top speed on the model 202 mm/s)
  Bluebell 4.3: 0.357 g at 7.462 s (top speed on the model 202 mm/s)

Clearance: 0 clashes and 0 near misses, with 8 mm wanted.
  closest: Bluebell 1.3 and Rose 2.1 are 29.112 mm apart at 10.426 s
  Sampled every 2 ms. A gap may be up to 0.536 mm less in between.
