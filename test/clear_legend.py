#!/usr/bin/env python3
"""Checks that a card's trails keep off its legend, and that their arrows can be seen whole."""
import math
import os
import pathlib
import re
import subprocess
import xml.etree.ElementTree as ElementTree

SVG = "{http://www.w3.org/2000/svg}"
EXAMPLES = pathlib.Path(__file__).resolve().parent.parent / "examples"
SIDE, LEGEND_TOP = 700, 666  # Pixels.
STROKE = 1  # How far a line's ink reaches from its middle.


def numbers(text):
    return [float(number) for number in re.findall(r"-?[\d.]+", text)]


def points(text):
    figures = numbers(text)
    return list(zip(figures[::2], figures[1::2]))


def arrow_points(arrow):
    x, y, degrees = numbers(arrow.get("transform"))
    sin, cos = math.sin(math.radians(degrees)), math.cos(math.radians(degrees))
    return [(x + a * cos - b * sin, y + a * sin + b * cos) for a, b in points(arrow.get("d"))]


def check(layout, *options):
    """Returns how many of the card's trails end in an arrow."""
    pathlib.Path("layout.txt").write_text(layout)
    run = subprocess.run([os.environ["PROGRAM"], "layout.txt", "card.svg", *options], capture_output=True)
    assert run.returncode in (0, 1), run.stderr
    card = ElementTree.parse("card.svg").getroot()
    case = f"{layout!r} {' '.join(options)}"

    arrows = 0
    for *lines, end in card.findall(f".//{SVG}polyline/.."):
        for line in lines:
            assert all(y + STROKE <= LEGEND_TOP for _, y in points(line.get("points"))), f"trail: {case}"

        if "rotate" in end.get("transform"):
            arrows += 1
            for x, y in arrow_points(end):
                assert STROKE <= x <= SIDE - STROKE and STROKE <= y <= LEGEND_TOP - STROKE, f"arrow: {case}"
    return arrows


assert check("ring 400\nshooter taw 150 180\nmarble grey 150 0\nout grey\n", "--aim", "180", "--speed", "1.5") == 1
assert check((EXAMPLES / "ringer.txt").read_text().replace("taw -130 -240", "taw edge")) >= 2
