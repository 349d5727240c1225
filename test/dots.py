#!/usr/bin/env python3
# Judges $PROGRAM's dots by its frames, for brushes that are too wide for src/dot.tests. An
# argument gives another brush's width.
import itertools
import math
import os
import shutil
import subprocess
import sys

FPS = 2
LIFT = 1  # the frame at which the brush is lifted


# Draws a level line through the stone's center, and returns the fraction of the middle that's
# visibly wet in each frame after the lift. The line has a point for each of the pressures.
def wet_fractions(brush, porosity, length, seconds, pressures=(1, 1)):
    width, height = 3 * brush, brush // 2 + 4
    x, y, lift = width / 2, height / 2, LIFT / FPS
    with open("script.txt", "w") as script:
        script.write(f"size {width} {height}\nbrush {brush}\nporosity {porosity}\ndip 0\nstroke\n")
        for index, pressure in enumerate(pressures):
            to_go = 1 - index / (len(pressures) - 1)
            script.write(f"{lift - seconds * to_go} {x + length * (0.5 - to_go)} {y} {pressure}\n")

    command = [os.environ["PROGRAM"], "script.txt", "out", "--fps", str(FPS)]
    subprocess.run(command, check=True, stdout=subprocess.DEVNULL)
    middle = [
        row * width + column
        for row in range(height)
        for column in range(width)
        if math.hypot(column + 0.5 - x, row + 0.5 - y) <= brush / 4
    ]

    dry, *frames = [reds(name) for name in sorted(os.listdir("out")) if name.startswith("frame-")]
    shutil.rmtree("out")
    return [sum(frame[at] < dry[at] for at in middle) / len(middle) for frame in frames[LIFT:]]


def reds(name):
    with open(f"out/{name}", "rb") as frame:
        return frame.read().split(b"\n", 3)[3][::3]


def lifetime(fractions):
    return next(index for index, fraction in enumerate(fractions) if fraction < 0.5)


widths = [int(argument) for argument in sys.argv[1:]] or [40, 100]
for brush, porosity in itertools.product(widths, [0, 50, 100]):
    stroke = wet_fractions(brush, porosity, 3 * brush, 0.5)
    presses = [(0, 0.1, (1, 1)), (brush / 10, 0.1, (1, 1)), (0, 0.008, (0, 1, 0))]
    for slide, seconds, pressures in presses:
        dot = wet_fractions(brush, porosity, slide, seconds, pressures)
        case = f"brush {brush}, porosity {porosity}, sliding {slide}, pressures {pressures}"
        assert dot[0] >= 0.95, f"{case}: only {dot[0]:.0%} of the middle is wet"
        assert 3 * lifetime(dot) >= 2 * lifetime(stroke), f"{case}: the dot fades too soon"
