#!/usr/bin/env python3
"""Checks that a card's text stays on the card, however long the layout's words and numbers are."""
import os
import pathlib
import re
import subprocess
import xml.etree.ElementTree as ElementTree

SVG = "{http://www.w3.org/2000/svg}"
LETTER_WIDTH = 0.5  # In ems, about the average in the card's fonts.


def spans(element, x=0.0, size=0.0, anchor="start"):
    """Yields each text at or below an element, with its left and right edges."""
    if moved := re.match(r"translate\(([-\d.]+),", element.get("transform", "")):
        x += float(moved[1])
    size, anchor = float(element.get("font-size", size)), element.get("text-anchor", anchor)
    if element.tag == SVG + "text":
        width = LETTER_WIDTH * size * len(element.text)
        left = x + float(element.get("x", 0)) - width * {"start": 0, "middle": 0.5, "end": 1}[anchor]
        yield element.text, left, left + width
    for child in element:
        yield from spans(child, x, size, anchor)


taw, target = "the-old-chipped-taw-" * 3, "grandfather's-blue-swirl-" * 3
pathlib.Path("wordy.txt").write_text(f"""
title {"A shot with a very long name " * 4}
ring 400.123456789012
shooter {taw} 0 -220
marble {target} 0 0
out {target}
wobble 0.33333333 12.3456789
""")
command = [os.environ["PROGRAM"], "wordy.txt", "card.svg", "--samples", "100"]
subprocess.run(command, check=True, capture_output=True)

card = ElementTree.parse("card.svg").getroot()
texts = list(spans(card))
assert any("12.3456789%" in text for text, _, _ in texts)
for text, left, right in texts:
    assert 0 <= left and right <= float(card.get("width")), f"off the card: {text}"

# The longest x and y that a spot can have. The legend's entries mustn't run into each other either.
pathlib.Path("wide.txt").write_text("ring 9999.123456789012\nshooter taw edge\nmarble red 0 0\nout red")
command = [os.environ["PROGRAM"], "wide.txt", "card.svg", "--spot", "225", "--aim", "45", "--speed", "10"]
subprocess.run(command, check=True, capture_output=True)

card = ElementTree.parse("card.svg").getroot()
edges = {text.partition(" ")[0]: (left, right) for text, left, right in spans(card)}
assert edges["225°"][1] < edges["x"][0] and edges["x"][1] <= float(card.get("width"))
assert edges["must"][1] < edges["may"][0] and edges["may"][1] < edges["ring"][0]
