#!/usr/bin/env python3
# Draws long rides with the built program, $PROGRAM, and looks at the pixels that Chromium gives the
# first seat's trail.
import json
import math
import os
import pathlib
import shutil
import signal
import subprocess
import sys

from program import arm, car, preview, ride, wheel

CHROMIUM = shutil.which("chromium")
TRAIL_LENGTH = 220
TOLERANCE = 3


class Browser:
    def __enter__(self):
        # Chromium takes commands on file 3, answers on file 4, and stops when they're closed.
        self.process = subprocess.Popen(
            ["sh", "-c", 'exec "$@" 3<&0 4>&1 </dev/null >/dev/null 2>&1', "sh", CHROMIUM,
             "--headless", "--no-sandbox", "--disable-gpu", "--disable-background-networking",
             "--user-data-dir=profile", "--remote-debugging-pipe"],
            stdin=subprocess.PIPE, stdout=subprocess.PIPE)
        self.session = {}
        tab = self.call("Target.createTarget", url="about:blank")
        self.session = self.call("Target.attachToTarget", **tab, flatten=True)
        self.call("Emulation.setDeviceMetricsOverride",
                  width=1280, height=1000, deviceScaleFactor=1, mobile=False)
        return self

    def __exit__(self, *_):
        self.process.communicate()

    def call(self, method, **params):
        command = {"id": 1, "method": method, "params": params, **self.session}
        self.process.stdin.write(json.dumps(command).encode() + b"\0")
        self.process.stdin.flush()
        while True:
            message = bytearray()
            while (byte := self.process.stdout.read(1)) != b"\0":
                assert byte, "Chromium stopped"
                message += byte
            if "id" in (answer := json.loads(message)):
                assert "result" in answer, answer
                return answer["result"]

    def run(self, script):
        answer = self.call("Runtime.evaluate", expression="(async () => {%s})()" % script,
                           awaitPromise=True, returnByValue=True)
        assert "exceptionDetails" not in answer, answer
        return answer["result"].get("value")

    # Pauses the picture, and hides everything but the first trail.
    def show_trail(self, path):
        self.call("Page.navigate", url=pathlib.Path(path).absolute().as_uri())
        self.run("""
          if (document.readyState != "complete") await new Promise(done => onload = done);
          await new Promise(done => setTimeout(done));
          window.svg = document.documentElement;
          svg.pauseAnimations();
          svg.style.visibility = "hidden";
          svg.querySelector(".trail").style.visibility = "visible";""")

    # The seat's place on the page at this time, and then at each frame before it, latest first.
    def seek(self, time):
        return self.run("""
          const time = %r, seat = svg.querySelector(".seat");
          svg.setCurrentTime(time);
          const now = seat.getScreenCTM(), deck = svg.querySelector(".deck").getScreenCTM();
          const track = seat.parentNode.querySelector(":scope > animateTransform");
          const frames = track.getAttribute("values").split(";");
          const past = Math.ceil(time / track.getSimpleDuration() * (frames.length - 1));
          return [[now.e, now.f], ...frames.slice(0, past).slice(-10000).reverse()
            .map(frame => frame.split(",").map(Number)).map(([x, y]) => [deck.e + x, deck.f + y])];
          """ % time)

    def lit_pixels(self):
        return self.run("""
          const image = new Image();
          image.src = "data:image/png;base64,%s";
          await image.decode();
          const { width, height } = image, canvas = new OffscreenCanvas(width, height).getContext("2d");
          canvas.drawImage(image, 0, 0);
          const colors = canvas.getImageData(0, 0, width, height).data, lit = [];
          for (let at = 0; at < width * height; at++)
            if (colors[4 * at + 1] < 230) lit.push([at %% width + 0.5, Math.floor(at / width) + 0.5]);
          return lit;""" % self.call("Page.captureScreenshot")["data"])


# Points about half a pixel apart, along the start of a line, for as far as a trail goes.
def trail_along(line):
    points, covered = [line[0]], 0
    for start, end in zip(line, line[1:]):
        length = math.dist(start, end)
        while len(points) / 2 < min(covered + length, TRAIL_LENGTH):
            share = (len(points) / 2 - covered) / length
            points.append([a + (b - a) * share for a, b in zip(start, end)])
        covered += length
    return points


def farthest(points, others):
    return max(min(math.dist(point, other) for other in others) for point in points)


# At each time, the trail has to cover the way that its seat has just come, and nothing else.
def check_trail(main_wheel, times, start_s=4, cruise_s=3600):
    signal.alarm(600)
    design = ride("Long", main_wheel, start_s, cruise_s, stop_s=5)
    run = preview(design, "--sample-ms", "100", "-o", "ride.svg")
    assert run.returncode == 0, run
    with Browser() as browser:
        browser.show_trail("ride.svg")
        for time in times:
            wanted, lit = trail_along(browser.seek(time)), browser.lit_pixels()
            assert lit, f"there's no trail at {time} s: {design}"
            error = max(farthest(wanted, lit), farthest(lit, wanted))
            assert error <= TOLERANCE, f"the trail is {error:.1f} pixels off at {time} s: {design}"


def one_arm(rpm, length_mm, carried=None):
    load = {"wheel": carried} if carried else {"car": car("Hut", 20)}
    return wheel("w", rpm, 20, [arm(length_mm, **load)])


if __name__ == "__main__":
    if not CHROMIUM:
        pathlib.Path(os.environ["SKIP_FILE"]).write_text("Chromium isn't installed")
        sys.exit()
    check_trail(one_arm(30, 200), [2, 60, 3500, 900, 1800.01, 2700.02, 3604, 3609])
