# Makes up rides for the scripts, and runs the built program, $PROGRAM, on them.
import json
import os
import pathlib
import subprocess


def ride(name, main_wheel, start_s, cruise_s, stop_s, **fields):
    program = {"start_s": start_s, "cruise_s": cruise_s, "stop_s": stop_s}
    return {"name": name, "program": program, "wheel": main_wheel, **fields}


def wheel(name, rpm, braking_limit, arms, **fields):
    return {"name": name, "rpm": rpm, "braking_limit": braking_limit, "arms": arms, **fields}


def arm(length_mm, **load):
    return {"length_mm": length_mm, **load}


def car(name, radius_mm):
    return {"name": name, "radius_mm": radius_mm}


SMALL_RIDE = ride("Small", wheel("main", 20, 9, [arm(100, car=car("Car", 10))]),
                  start_s=1, cruise_s=1, stop_s=1)


# Saves the ride as ride.json, and runs the program on it. `settings` are those of subprocess.run.
def preview(design, *options, **settings):
    pathlib.Path("ride.json").write_text(json.dumps(design))
    captured = {"stdout": subprocess.PIPE, "stderr": subprocess.PIPE, "encoding": "utf-8"}
    return subprocess.run([os.environ["PROGRAM"], "ride.json", *options], **(captured | settings))
