#!/usr/bin/env python3
"""Checks that a frame takes about as long under 600 showers as under 70 on the same ground.

A page test's clock is simulated, so this times the page from outside. Run it from the project's top,
on a machine that's otherwise idle.
"""
import subprocess
import sys
import time

FEW, MANY = "rows_of_places(14, 5)", "rows_of_places(60, 10)"
FRAMES = 16


def seconds_for(steps):
    start = time.monotonic()
    command = ["stet", "eval", "site/src/app.stet", "--for", "10m", f'{steps}; "all" + " done"']
    printed = subprocess.run(command, capture_output=True, text=True)
    if "all done" not in printed.stdout:
        sys.exit(printed.stdout + printed.stderr)
    return time.monotonic() - start


def seconds_a_frame(places):
    steps = f'viewer = open_paused(); viewer.tab.press("r"); viewer.sweep({places}.reversed())'
    steps += "; viewer.tab.pointer_up(); viewer.draw()"
    return (seconds_for(f"{steps}; wait({FRAMES * 250}ms)") - seconds_for(steps)) / FRAMES


few, many = seconds_a_frame(FEW), seconds_a_frame(MANY)
print(f"{few:.2f} s a frame under 70 showers, and {many:.2f} s under 600")
sys.exit(many > few * 1.5)
