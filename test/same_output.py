#!/usr/bin/env python3
# Runs the built program, $PROGRAM, with an -o that may lead where its standard output goes.
import json
import os
import pathlib
import subprocess

pathlib.Path("ride.json").write_text(json.dumps({
    "name": "Small",
    "program": {"start_s": 1, "cruise_s": 1, "stop_s": 1},
    "wheel": {"name": "main", "rpm": 20, "braking_limit": 9,
              "arms": [{"length_mm": 100, "car": {"name": "Car", "radius_mm": 10}}]},
}))


def preview(out, stdout, stderr=subprocess.PIPE):
    return subprocess.run([os.environ["PROGRAM"], "ride.json", "-o", out],
                          stdout=stdout, stderr=stderr, text=True, timeout=60)


run = preview("/dev/stdout", subprocess.PIPE)
assert (run.returncode, run.stdout[:40]) == (2, ""), (run.returncode, run.stdout[:40])
assert "standard output" in run.stderr, run
