#!/usr/bin/env python3
# Times the built program, $PROGRAM, as it refuses rides that can't land.
import math
import random
from fractions import Fraction

from program import arm, car, preview, ride, wheel

DAY_S = 86_400


# `gardens` has the rpm and the braking limit of each wheel that the turntable carries.
def check_refusal(gardens, culprit):
    arms = [arm(900, wheel=wheel(f"garden {number}", rpm, limit, [arm(30, car=car("Hut", 20))]))
            for number, (rpm, limit) in enumerate(gardens, 1)]
    ring = ride("Ring", wheel("turntable", 2, 40, arms), start_s=2, cruise_s=5, stop_s=4)
    run = preview(ring, timeout=2)
    assert (run.returncode, run.stdout) == (2, ""), run
    assert f'"{culprit}"' in run.stderr, run


check_refusal([(12, 40)] * 29 + [(60, 0.001)], "garden 30")

# Every wheel needs a little longer than the one before.
check_refusal([(rpm, 0.1) for rpm in range(1, 5760)] + [(5761, 0.1)], "garden 5760")


# Braking may take from `shortest` seconds to the whole day, and covers half as much as full speed.
def lands_in_a_day(rpm, limit):
    speed = abs(Fraction(rpm))
    shortest = Fraction(3, 2) * speed / Fraction(str(limit))
    fewest, most = (speed / 60 * (1 + 5 + DAY_S - Fraction(braking) / 2)
                    for braking in (DAY_S, shortest))
    return math.ceil(fewest) <= most


# Ordinary wheels, ones that barely turn and ones that can barely brake, with a hopeless one too.
rng = random.Random(1)
for _ in range(60):
    gardens = [rng.choice([
        (f"{rng.randrange(-900, 900)}/{rng.randrange(1, 50)}", 40),
        (f"1/{rng.randrange(700, 1500)}", 1),
        (f"{rng.randrange(57_000, 57_610)}/1000", 0.001),
    ]) for _ in range(rng.randrange(60))]
    gardens.insert(rng.randint(0, len(gardens)), rng.choice([(60, 0.001), ("1/1000000", 1)]))
    first = [lands_in_a_day(*garden) for garden in gardens].index(False)
    check_refusal(gardens, f"garden {first + 1}")
