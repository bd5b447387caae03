#!/usr/bin/env python3
"""Checks that a card's text stays on the card, however long the layout's words and numbers are."""
import re

from cards import SVG, make_card

LETTER_WIDTH = 0.5  # In ems, about the average in the card's fonts.


def spans(element, x=0.0, size=0.0, anchor="start"):
    """Yields each text at or below an element, with its left and right edges."""
    if moved := re.match(r"translate\(([-\d.]+),", element.get("transform", "")):
        x += float(moved[1])
    size, anchor = float(element.get("font-size", size)), element.get("text-anchor", anchor)
    if element.tag == SVG + "text":
        width = LETTER_WIDTH * size * len(element.text)
        left = x + float(element.get("x", 0)) - width * {"start": 0, "middle": 0.5, "end": 1}[anchor]
        yield element.text, left, left + width
    for child in element:
        yield from spans(child, x, size, anchor)


taw, target = "the-old-chipped-taw-" * 3, "grandfather's-blue-swirl-" * 3
wordy = f"""
title {"A shot with a very long name " * 4}
ring 400.123456789012
shooter {taw} 0 -220
marble {target} 0 0
out {target}
wobble 0.33333333 12.3456789
"""
card, _, is_success = make_card(wordy, "--samples", "100")
assert is_success

texts = list(spans(card))
assert any("12.3456789%" in text for text, _, _ in texts)
for text, left, right in texts:
    assert 0 <= left and right <= float(card.get("width")), f"off the card: {text}"

# The longest x and y that a spot can have. The legend's entries mustn't run into each other either.
wide = "ring 9999.123456789012\nshooter taw edge\nmarble red 0 0\nout red"
card, _, is_success = make_card(wide, "--spot", "225", "--aim", "45", "--speed", "10")
assert is_success

edges = {text.partition(" ")[0]: (left, right) for text, left, right in spans(card)}
assert edges["225°"][1] < edges["x"][0] and edges["x"][1] <= float(card.get("width"))
assert edges["must"][1] < edges["may"][0] and edges["may"][1] < edges["ring"][0]
