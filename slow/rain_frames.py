#!/usr/bin/env python3
"""Checks that 600 showers all show, and that a frame takes about as long as under 70 on that ground.

A page test's clock is simulated, so this goes by when the page's screenshots were saved. Run it from
the project's top, on a machine that's otherwise idle.
"""
import os
import subprocess
import sys

FRAMES = 8

# While the rain is held, the forest changes at every frame. Once it's lifted, nothing does.
STEPS = """
viewer = open_paused()
viewer.tab.press("r")
viewer.sweep(rows_of_places({columns}, {rows}).reversed())
viewer.draw()
viewer.tab.screenshot("rain-start")
wait({time}ms)
viewer.tab.screenshot("rain-held")
viewer.tab.pointer_up()
wait({time}ms)
viewer.tab.screenshot("rain-lifted")
rows_of_places(14, 5).all(at => viewer.color_at(at).b > viewer.color_at(at).r)
"""


def seconds_a_frame(columns, rows):
    steps = "; ".join(STEPS.strip().splitlines()).format(columns=columns, rows=rows, time=FRAMES * 250)
    command = ["stet", "eval", "site/src/tools.tests", "--for", "30m", steps]
    printed = subprocess.run(command, capture_output=True, text=True)
    if "=> true" not in printed.stdout:
        sys.exit(printed.stdout + printed.stderr)

    start, held, lifted = (
        os.path.getmtime(f"tmp/screenshots/rain-{name}.png") for name in ["start", "held", "lifted"]
    )
    return {"held": (held - start) / FRAMES, "lifted": (lifted - held) / FRAMES}


few, many = seconds_a_frame(14, 5), seconds_a_frame(60, 10)
for name in few:
    print(f"{name}: {few[name]:.2f} s a frame under 70 showers, and {many[name]:.2f} s under 600")
sys.exit(any(many[name] > few[name] * 1.3 for name in few))
