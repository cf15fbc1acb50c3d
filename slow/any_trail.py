#!/usr/bin/env python3
# Runs test/trails.py's check on hour-long rides of many kinds. It takes a few minutes:
#
#     stet build && PROGRAM=tmp/main slow/any_trail.py
import os
import pathlib
import random
import sys
import tempfile

sys.path.insert(0, str(pathlib.Path(__file__).resolve().parents[1] / "test"))
from trails import check_trail, one_arm

os.environ["PROGRAM"] = os.path.abspath(os.environ["PROGRAM"])
rng = random.Random(1)
with tempfile.TemporaryDirectory() as folder:
    os.chdir(folder)

    # A seat may creep a tenth of a pixel at a time, or cross the deck in a frame. A quick start
    # gives the most frames.
    for rpm in (0.3, 3, 30, 100, 700, 2900):
        carried = one_arm(round(rpm * rng.uniform(-3, 3), 2), rng.randrange(20, 200))
        for main_wheel in (one_arm(rpm, 200), one_arm(rpm, 200, carried)):
            times = [rng.uniform(5, 3600) for _ in range(20)] + [3600]
            check_trail(main_wheel, times, start_s=rng.choice([0.1, 4]))
