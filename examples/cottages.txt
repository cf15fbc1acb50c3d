Cottage Carousel

Cruise: the pattern repeats every 40/3 s (about 13.333 s).
  turntable: 9/2 rpm, 1 turn in that time
  garden wheel: -27/2 rpm, 3 turns in that time
