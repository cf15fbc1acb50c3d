#!/usr/bin/env python3
# Runs the built program, $PROGRAM, with a standard output that nobody reads.
import os

from program import SMALL_RIDE, preview

reader, writer = os.pipe()
os.close(reader)
run = preview(SMALL_RIDE, "-o", "ride.svg", stdout=writer)
assert run.returncode == 3 and "the report is incomplete" in run.stderr, run
with open("ride.svg") as file:
    assert file.read().endswith("</svg>\n")
