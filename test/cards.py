"""What the scripts that look at a card share. It has no #! line, so it isn't run as a test."""
import collections
import os
import pathlib
import re
import subprocess
import xml.etree.ElementTree as ElementTree

SVG = "{http://www.w3.org/2000/svg}"
EXAMPLES = pathlib.Path(__file__).resolve().parent.parent / "examples"
SIDE, LEGEND_TOP = 700, 666  # The picture's measurements, in pixels.

# `card` is the SVG's root element, and `is_success` is what the exit code says.
Made = collections.namedtuple("Made", "card account is_success")


def make_card(layout, *options):
    """Runs the built program on a layout's text, which has to give a card."""
    pathlib.Path("layout.txt").write_text(layout)
    command = [os.environ["PROGRAM"], "layout.txt", "card.svg", *options]
    run = subprocess.run(command, capture_output=True, encoding="utf-8")
    assert run.returncode in (0, 1), run.stderr
    return Made(ElementTree.parse("card.svg").getroot(), run.stdout, run.returncode == 0)


def numbers(text):
    return [float(number) for number in re.findall(r"-?[\d.]+", text)]
