#!/usr/bin/env python3
# Draws a large ride with the built program, $PROGRAM, and reads the SVG as a viewer would.
import math
import xml.etree.ElementTree as ElementTree

from program import arm, car, preview, ride, wheel

SVG = "{http://www.w3.org/2000/svg}"

# 120 cars on three levels of wheels, for over two minutes.
cups = wheel("cups", "100/7", 2, [arm(40, car=car("Cup & saucer", 24))], repeat=4)
middle = wheel("middle", -7.5, 2, [arm(150, wheel=cups)], repeat=5)
main = wheel("main", 3, 2, [arm(480, wheel=middle)], repeat=6)
run = preview(ride("Large", main, start_s=8, cruise_s=100, stop_s=8), "-o", "large.svg")
assert (run.returncode, run.stderr) == (0, ""), run
assert run.stdout.startswith("Large: 120 cars, 120 seats\n"), run.stdout
assert "repeats every 840 s" in run.stdout, run.stdout

page = ElementTree.parse("large.svg").getroot()
ids = {"#" + element.get("id") for element in page.iter() if element.get("id")}
for use in page.iter(SVG + "use"):
    assert use.get("href") in ids, use.attrib

# A viewer ignores an animation whose lists don't fit together.
animations = [element for element in page.iter() if element.get("values")]
assert len({animation.get("dur") for animation in animations}) == 1
for animation in animations:
    values = animation.get("values").split(";")
    if animation.get("attributeName") == "href":
        assert set(values) <= ids
    else:
        assert all(math.isfinite(float(n)) for value in values for n in value.split(","))
    if animation.get("keyTimes"):
        times = [float(time) for time in animation.get("keyTimes").split(";")]
        assert len(times) == len(values) and times == sorted(times) and times[0] == 0
        assert times[-1] == 1 or (animation.get("calcMode") == "discrete" and times[-1] < 1)

# Each car is drawn leaving a platform, and coming back to the same one.
platforms = {f"{circle.get('cx')},{circle.get('cy')}"
             for circle in page.iter(SVG + "circle") if circle.get("class") == "platform"}
cars = [group for group in page.iter(SVG + "g") if group.find(SVG + "title") is not None]
assert len(cars) == len(platforms) == 120
for car in cars:
    track = car.find(SVG + "animateTransform").get("values").split(";")
    assert track[0] in platforms and track[-1] == track[0] and len(set(track)) > 100
