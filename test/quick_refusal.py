#!/usr/bin/env python3
# Times the built program, $PROGRAM, as it refuses rides that can't land.
import json
import os
import pathlib
import subprocess


# `gardens` has the rpm and the braking limit of each wheel that the turntable carries.
def check_refusal(gardens, culprit):
    arms = [{"length_mm": 900, "wheel": {
        "name": f"garden {number}", "rpm": rpm, "braking_limit": limit,
        "arms": [{"length_mm": 30, "car": {"name": "Hut", "radius_mm": 20}}],
    }} for number, (rpm, limit) in enumerate(gardens, 1)]
    pathlib.Path("ride.json").write_text(json.dumps({
        "name": "Ring", "program": {"start_s": 2, "cruise_s": 5, "stop_s": 4},
        "wheel": {"name": "turntable", "rpm": 2, "braking_limit": 40, "arms": arms},
    }))
    run = subprocess.run([os.environ["PROGRAM"], "ride.json"],
                         capture_output=True, text=True, timeout=2)
    assert (run.returncode, run.stdout) == (2, ""), run
    assert f'"{culprit}"' in run.stderr, run


check_refusal([(12, 40)] * 29 + [(60, 0.001)], "garden 30")
