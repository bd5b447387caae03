#!/usr/bin/env python3
"""Checks that a card's trails keep off its legend, and that their arrows can be seen whole."""
import itertools
import math
import pathlib

from cards import EXAMPLES, LEGEND_TOP, SIDE, SVG, make_card, numbers

STROKE = 1  # How far a line's ink reaches from its middle.


def points(text):
    figures = numbers(text)
    return list(zip(figures[::2], figures[1::2]))


def arrow_points(arrow):
    x, y, degrees = numbers(arrow.get("transform"))
    sin, cos = math.sin(math.radians(degrees)), math.cos(math.radians(degrees))
    return [(x + a * cos - b * sin, y + a * sin + b * cos) for a, b in points(arrow.get("d"))]


def outline_bottom(outline):
    """An outline is a circle around the origin, or a clockwise arc over the top of one."""
    y = numbers(outline.get("transform"))[1]
    if outline.tag == SVG + "circle":
        return y + float(outline.get("r"))
    left, cut, radius, _, _, is_large, is_clockwise, right, right_cut = numbers(outline.get("d"))
    assert is_large == is_clockwise == 1 and -left == right > 0 and cut == right_cut > 0
    assert abs(math.hypot(right, cut) - radius) < 0.05
    return y + cut


def labels(card):
    """Yields the center, half width and half height of each name and knock number in the picture."""
    picture = card.find(SVG + "svg")
    for name in picture.findall(f"{SVG}text"):
        yield *numbers(name.get("transform")), 3.25 * len(name.text), 6.5
    for badge in picture.findall(f".//{SVG}circle[@r='9'][@fill='#ffd866']/.."):
        yield *numbers(badge.get("transform")), 9, 9


def check(layout, *options):
    """Returns how many of the card's trails end in an arrow."""
    card = make_card(layout, *options).card
    case = f"{layout!r} {' '.join(options)}"

    arrows = 0
    for *lines, end in card.findall(f".//{SVG}polyline/.."):
        for line in lines:
            assert all(y + STROKE <= LEGEND_TOP for _, y in points(line.get("points"))), f"trail: {case}"

        last = points(lines[0].get("points"))[-1]
        if "rotate" not in end.get("transform"):
            assert outline_bottom(end) + STROKE <= LEGEND_TOP, f"outline: {case}"
            assert math.dist(last, numbers(end.get("transform"))) < 0.05, f"trail stops short: {case}"
            continue

        arrows += 1
        _, tip, _ = arrow = arrow_points(end)
        before = points(lines[0].get("points"))[-2]
        assert math.dist(before, tip) + math.dist(tip, last) - math.dist(before, last) < 0.05, f"astray: {case}"
        for x, y in arrow:
            assert STROKE <= x <= SIDE - STROKE and STROKE <= y <= LEGEND_TOP - STROKE, f"arrow: {case}"
            assert all(abs(x - a) > wide or abs(y - b) > high for a, b, wide, high in labels(card)), f"covered: {case}"
    return arrows


assert check("ring 400\nshooter taw 150 180\nmarble grey 150 0\nout grey\n", "--aim", "180", "--speed", "1.5") == 1
assert check((EXAMPLES / "ringer.txt").read_text().replace("taw -130 -240", "taw edge")) >= 2

# Marbles of every size leave in every direction, by the corners too, and at a slant from the bottom.
starts = [(400, 16, 0), (400, 19, -220), (100, 60, 0), (9000, 5, 0)]
for (ring, size, y), aim in itertools.product(starts, range(0, 360, 4)):
    layout = f"ring {ring}\nshooter taw 0 {y} {size}\nmarble far 0 {ring / 2 - 10} 5\nout far\n"
    assert check(layout, "--aim", str(aim), "--speed", "10") >= 1

# A marble stops ever nearer the legend, and then on it, and then beyond it. The picture grows to take
# in one that stops near the ring, so it may also be sent to the far corner.
cut_outlines = 0
for size, aim, speed in itertools.product([16, 60], [170, 135], range(440, 680, 4)):
    check(f"ring 400\nshooter taw 0 0 {size}\nmarble far 0 100\nout far\n", "--aim", str(aim), "--speed", str(speed / 1000))
    cut_outlines += " 0 1 1 " in pathlib.Path("card.svg").read_text()
assert cut_outlines > 0

# A crowd at the bottom has more labels than there's room for.
crowd = "".join(f"marble marble{i} {18 * (i % 5) - 36} {18 * (i // 5) - 190}\n" for i in range(15))
for aim in range(160, 200):
    check(f"ring 400\nshooter taw 0 -80\n{crowd}out marble0\n", "--aim", str(aim), "--speed", "3")
