#!/usr/bin/env python3
# Runs the built program, $PROGRAM, with a standard output that nobody reads.
import json
import os
import subprocess

ride = {
    "name": "Small",
    "program": {"start_s": 1, "cruise_s": 1, "stop_s": 1},
    "wheel": {"name": "main", "rpm": 20, "braking_limit": 9,
              "arms": [{"length_mm": 100, "car": {"name": "Car", "radius_mm": 10}}]},
}
with open("ride.json", "w") as file:
    json.dump(ride, file)

reader, writer = os.pipe()
os.close(reader)
run = subprocess.run([os.environ["PROGRAM"], "ride.json", "-o", "ride.svg"],
                     stdout=writer, stderr=subprocess.PIPE, text=True)
assert run.returncode == 3 and "the report is incomplete" in run.stderr, run
with open("ride.svg") as file:
    assert file.read().endswith("</svg>\n")
