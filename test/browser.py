#!/usr/bin/env python3
# Draws rides with the built program, $PROGRAM, and measures them in a real browser.
import html
import itertools
import json
import os
import pathlib
import random
import re
import shutil
import string
import subprocess
import sys

from program import arm, car, preview, ride, wheel

CHROMIUM = shutil.which("chromium")
if not CHROMIUM:
    pathlib.Path(os.environ["SKIP_FILE"]).write_text("Chromium isn't installed")
    sys.exit()


def draw(design, options):
    run = preview(design, "-o", "ride.svg", *options)
    assert run.returncode in (0, 1), run
    return pathlib.Path("ride.svg").read_text(encoding="utf-8")


# Returns what `measure`, a JavaScript function, gives for each ride's paused picture.
def in_browser(rides, measure, options=()):
    page = pathlib.Path("page.html").absolute()
    page.write_text("""<!doctype html><body style="margin: 0; width: 1280px"><script>
      const measureAll = () => %s.map(source => {
        const svg = new DOMParser().parseFromString(source, "image/svg+xml").documentElement;
        document.body.replaceChildren(svg);
        svg.pauseAnimations();
        return (%s)(svg);
      });

      // An animation that's added has no clock until the load event is over.
      onload = () => setTimeout(() => document.body.textContent = JSON.stringify(measureAll()));
    </script>""" % (json.dumps([draw(design, options) for design in rides]), measure))
    run = subprocess.run([CHROMIUM, "--headless", "--no-sandbox", "--disable-gpu",
                          "--disable-background-networking", "--user-data-dir=profile",
                          "--virtual-time-budget=60000", "--dump-dom", page.as_uri()],
                         capture_output=True, encoding="utf-8", timeout=120)
    assert run.returncode == 0, run.stderr
    return json.loads(html.unescape(re.search(r"<body[^>]*>(.*)</body>", run.stdout, re.S)[1]))


# Every car clashes, so that their names are on the page.
def named_ride(title, name, speeds):
    arms = [arm(10, wheel=wheel(name, rpm, 9, [arm(5, car=car(name, 20))])) for rpm in speeds]
    return ride(title, wheel(name, 0, 1, arms), start_s=1, cruise_s=0, stop_s=1,
                clearance_mm=1234.567)


# Returns the text of each ride's labels.
def check_labels(rides, options=()):
    pages = in_browser(rides, """svg =>
        [...svg.querySelectorAll(".page, text:not(.number, defs *), [href='#window-frame']")]
          .map(each => ({ text: each.textContent, is_inset: each.matches(".dish-label"),
                          ...each.getBoundingClientRect().toJSON() }))""", options)
    for page, *boxes in pages:
        assert len(boxes) >= 14, boxes
        for box in boxes:
            assert 0 <= box["left"] < box["right"] <= 1280, f"off the page: {box['text']!a}"
            assert 0 <= box["top"] < box["bottom"] <= page["bottom"], f"cut off: {box['text']!a}"
        for a, b in itertools.combinations(boxes, 2):
            # The dish's labels belong inside the window, whose frame is drawn after them.
            if a["is_inset"] and b["text"] == "":
                assert (b["left"] < a["left"] and a["right"] < b["right"]
                        and b["top"] < a["top"] and a["bottom"] < b["bottom"]), a
                continue
            assert (a["right"] <= b["left"] or b["right"] <= a["left"]
                    or a["bottom"] <= b["top"] or b["bottom"] <= a["top"]), \
                f"{a['text']!a} runs into {b['text']!a}"
    return [[box["text"] for box in boxes] for boxes in pages]


check_labels([
    named_ride("Village", "Honeysuckle Cottage", [20, 15]),
    named_ride("Mrs Pennyweather's Magnificent Revolving Village of Cottages", "Hut", [20, 15]),
])

# The fullest page has more findings than it lists, a warning about the car that stands apart, and
# another about its sudden start.
fullest = named_ride("Village", "Honeysuckle Cottage", [20] * 12)
fullest["wheel"]["arms"].append(arm(90, car=car("Lodge", 5)))
fullest["program"]["start_s"] = 0.001
[labels] = check_labels([fullest], ["--sample-ms", str(2**63 - 1)])
assert "WARNING: that's enough to hide a clash." in labels and "216 more not listed." in labels
assert any(label.startswith("Too brief to draw: ") for label in labels)

# Names of any length, in narrow and wide letters, with many wheels and long repeat times.
rng = random.Random(1)
ALPHABETS = [string.ascii_lowercase + "    ", string.ascii_uppercase, string.digits,
             string.punctuation, "WM", "mw", "il", "tfr", "OQ", "ЖШщюёé", "回転木馬"]


def any_name(alphabet):
    return "A" + "".join(rng.choices(alphabet, k=rng.randrange(120)))


check_labels([
    named_ride(any_name(alphabet), any_name(alphabet),
               [f"999983/{rng.randrange(40_000, 50_000)}" for _ in range(wheels)])
    for alphabet in ALPHABETS for wheels in (2, 12)
])


# By default, its long arm lets the view widen to hold every post.
def posted_ride(names, x, y, radius, arm_mm=700):
    design = named_ride("Posts", "Hut", [20, 15])
    design["wheel"]["arms"].append(arm(arm_mm, car=car("Far", 5)))
    return {**design, "scale": 999999.999, "posts": [
        {"name": f"{name} {index}", "x_mm": x + 3 * index, "y_mm": y, "radius_mm": radius}
        for index, name in enumerate(names)]}


# Posts that crowd together at any edge of the view, or fill it, have names that can all be read.
pages = check_labels([
    posted_ride([any_name(alphabet) for alphabet in ALPHABETS] + ["pole"] * 3, x, y, 5)
    for x in (-900, 0, 900) for y in (-900, 0, 900)
] + [posted_ride(["big top"], 0, 0, 900)])
assert not any(label.endswith("out of view.") for labels in pages for label in labels)

# So do posts that are partly cut off, and there's room to count those that are wholly cut off.
*pages, counted = check_labels([
    posted_ride(["big top"] * 3, x, y, 1200, arm_mm=100) for x in (-900, 0, 900) for y in (-900, 0, 900)
] + [posted_ride(["pole"] * 1200, 900, 0, 5, arm_mm=100)])
assert all("big top 2" in labels for labels in pages) and "1,200 parts are out of view." in counted

# A name of 16 letters in the speed chart's key is no smaller than any fixed text.
keyed = [named_ride("Key", letter * 16, [20] * wheels) for letter in "Wmn" for wheels in (1, 11, 14)]
check_labels(keyed)
for sizes in in_browser(keyed, """svg => [...svg.querySelectorAll("tspan")].map(name =>
        parseFloat(getComputedStyle(name).fontSize) * name.getScreenCTM().a)"""):
    assert len(sizes) in (2, 12) and min(sizes) >= 12, sizes

# At 15 rpm, the car has made a quarter turn as its 2 s start ends, and it lands by 10 s.
ONE_CAR = ride("One car", wheel("main", 15, 20, [arm(200, car=car("Car", 86))]),
               start_s=2, cruise_s=4, stop_s=4)
[places] = in_browser([ONE_CAR], """svg => [0, 2, 3, 4, 11].map(time => {
    svg.setCurrentTime(time);
    const seat = svg.querySelector(".seat").getScreenCTM();
    const deck = svg.querySelector(".deck").getScreenCTM();
    return [Math.round(seat.e - deck.e), Math.round(deck.f - seat.f)];
  })""")
assert places == [[200, 0], [0, 200], [-200, 0], [0, -200], [200, 0]], places

# The clock runs, holds the end through the 2 s rest, and starts again with the ride.
[readings] = in_browser([ONE_CAR], """svg => [0, 2.01, 3.76, 10.01, 11.99, 12.51].map(time => {
    svg.setCurrentTime(time);
    return [...svg.querySelectorAll(".place use")]
      .map(digit => svg.querySelector(digit.href.animVal).textContent).join("");
  })""")
assert readings == ["0000", "2000", "3750", "10000", "10000", "0500"], readings
