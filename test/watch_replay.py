#!/usr/bin/env python3
"""Plays the built program's cards as an SVG viewer would, and checks what a person would see."""
import bisect
import itertools
import math
import re

from cards import EXAMPLES, LEGEND_TOP, SIDE, SVG, make_card, numbers

ROUNDING = 0.05  # Pixels.


class Marble:
    def __init__(self, group):
        self.radius = float(group.find(SVG + "circle").get("r"))
        self.times, self.places = [0, 1], [numbers(group.get("transform"))] * 2
        self.splines = [[1 / 3, 1 / 3, 2 / 3, 2 / 3]]
        animation = group.find(SVG + "animateTransform")
        if animation is not None:
            self.times = numbers(animation.get("keyTimes"))
            self.places = [numbers(value) for value in animation.get("values").split(";")]
            self.splines = [numbers(value) for value in animation.get("keySplines").split(";")]

        # A viewer ignores an animation that breaks any of these.
        assert self.times[0] == 0 and self.times[-1] == 1 and self.times == sorted(self.times)
        assert len(self.times) == len(self.places) == len(self.splines) + 1
        assert all(0 <= number <= 1 for spline in self.splines for number in spline)

    def place_at(self, time):
        index = bisect.bisect_right(self.times, time) - 1
        t = (time - self.times[index]) / (self.times[index + 1] - self.times[index])
        _, first, _, second = self.splines[index]
        progress = 3 * (1 - t) * t * ((1 - t) * first + t * second) + t**3
        return [a + (b - a) * progress for a, b in zip(self.places[index], self.places[index + 1])]


def lit_at(element):
    """Returns when in the replay an element first lights up."""
    return numbers(element.find(SVG + "animate").get("keyTimes"))[1]


def check_knocks(card, printed, marbles):
    """Row N of the card is line N of the account. It lights up as its two marbles touch in the
    replay, and so do a spark and any number N at the place where they touch."""
    groups = list(card.iter(SVG + "g"))
    rows = [group for group in groups if group.find(SVG + "rect[@fill='#ffe7a0']") is not None]
    sparks = card.findall(f".//{SVG}use[@href='#spark']")
    labels = {
        group.find(f".//{SVG}text").text: group
        for group in groups
        if group.find(SVG + "path[@stroke='#ffd866']") is not None
    }
    assert len(rows) == len(sparks) == len(printed)

    for row, spark, (number, time, event, speed) in zip(rows, sparks, printed):
        assert [text.text for text in row.iter(SVG + "text")] == [number, event, time, speed]
        moment, point = lit_at(row[0]), numbers(spark.get("transform"))
        assert lit_at(spark) == moment
        pair = [marbles[name] for name in event.split(" hits ")]
        places = [marble.place_at(moment) for marble in pair]
        assert abs(math.dist(*places) - sum(marble.radius for marble in pair)) < ROUNDING, event
        for marble, place in zip(pair, places):
            assert abs(math.dist(place, point) - marble.radius) < ROUNDING, event

        if number in labels:
            label = labels.pop(number)
            assert lit_at(label) == moment
            assert numbers(label.find(SVG + "circle").get("transform")) == point

    assert not labels


def check_spot(card, account, lines, shooter, center, scale):
    """The card gives the account's spot, and marks just the allowed stretches, all in the picture
    and above its legend. Returns the spot's x and y."""
    spot, x, y = re.search(r"^Spot (\d+°): set .* down at x (\S+), y (\S+)\.$", account, re.MULTILINE).groups()
    assert {spot, f"x {x}, y {y}", "may shoot from"} <= {text.text for text in card.iter(SVG + "text")}

    arcs = [(int(words[1]), int(words[2])) for words in lines if words[0] == "arc"] or [(0, 359)]
    allowed = {(start + step) % 360 for start, end in arcs for step in range((end - start) % 360 + 1)}
    diameter = next(float(words[1]) for words in lines if words[0] == "ring")
    reach = scale * (diameter / 2 + 1) + shooter.radius
    band = card.find(f".//{SVG}g[@stroke='#a9c4ff']/{SVG}path")
    half_width = float(band.get("stroke-width")) / 2
    assert half_width > shooter.radius

    marked, joined = set(), set()
    for stretch in band.get("d").split("M")[1:]:
        spots = []
        for point in map(numbers, stretch.split("L")):
            assert all(half_width < axis < LEGEND_TOP - half_width for axis in point)
            assert abs(math.dist(point, center) - reach) < ROUNDING
            spots.append(round(math.degrees(math.atan2(point[0] - center[0], center[1] - point[1]))) % 360)
        assert len(spots) > 1  # A viewer draws nothing for a bare move.
        marked.update(spots)
        joined.update((a, b) for a, b in zip(spots, spots[1:]) if a != b)
    assert marked == allowed
    assert joined == {(a, (a + 1) % 360) for a in allowed if (a + 1) % 360 in allowed}
    return x, y


def watch(layout, *options):
    """Returns whether the card calls its shot successful."""
    card, account, is_success = make_card(layout, *options)
    groups = list(card.iter(SVG + "g"))
    marbles = [Marble(group) for group in groups if group.find(SVG + "use[@href='#glass']") is not None]

    for frame in range(400):
        shown = [(marble.place_at(frame / 400), marble.radius) for marble in marbles]
        visible = [each for each in shown if all(0 < axis < SIDE for axis in each[0])]
        for (a, a_radius), (b, b_radius) in itertools.combinations(visible, 2):
            assert math.dist(a, b) > a_radius + b_radius - ROUNDING, f"overlap in frame {frame}"

    texts = [text.text for text in card.iter(SVG + "text")]
    knocks = re.findall(r"^(\d+)\. ([\d.]+ s): (.*) at (.*)$", account, re.MULTILINE)
    assert [int(number) for number, _, _, _ in knocks] == list(range(1, len(knocks) + 1))
    times = [numbers(time) for _, time, _, _ in knocks]
    assert times == sorted(times)
    assert [event for _, _, event, _ in knocks] == [text for text in texts if " hits " in text]

    # These layouts list the shooter first.
    lines = [line.split() for line in layout.splitlines() if line]
    names = [words[1] for words in lines if words[0] in ("shooter", "marble")]
    ring = next(group for group in groups if group.find(SVG + "circle[@stroke='url(#chalk)']") is not None)
    center, ring_radius = numbers(ring.get("transform")), float(ring[0].get("r"))
    check_knocks(card, knocks, dict(zip(names, marbles)))

    # The first frame has to be the layout.
    scale = 2 * ring_radius / next(float(words[1]) for words in lines if words[0] == "ring")
    for marble, words in zip(marbles, (words for words in lines if words[0] in ("shooter", "marble"))):
        x, y = check_spot(card, account, lines, marble, center, scale) if words[2] == "edge" else words[2:4]
        start = [center[0] + scale * float(x), center[1] - scale * float(y)]
        assert math.dist(marble.place_at(0), start) < ROUNDING, words[1]

    # The verdict has to agree with the last frame.
    def is_as_asked(goal, name):
        marble = marbles[names.index(name)]
        past_line = math.dist(marble.places[-1], center) - ring_radius
        return past_line > marble.radius if goal == "out" else past_line < -marble.radius

    goals = [(words[0], name) for words in lines if words[0] in ("out", "stay") for name in words[1:]]
    succeeds = all(is_as_asked(goal, name) for goal, name in goals)
    assert succeeds == ("Successful shot" in texts) == is_success
    return succeeds


for example in sorted(EXAMPLES.glob("*.txt")):
    assert watch(example.read_text())
assert not watch((EXAMPLES / "ringer.txt").read_text(), "--aim", "30", "--speed", "10")

# An edge shooter, with arcs of every kind, from the largest on the smallest ring to the reverse.
for (ring, size), arcs in itertools.product(
    [(50, 60), (400, 19), (10000, 5)],
    ["", "arc 90 90", "arc 350 10\narc 5 40\narc 180 180", "arc 200 359\narc 0 0", "arc 1 359"],
):
    layout = f"ring {ring}\nshooter taw edge {size}\nmarble red 3 4 5\nout red\nspeed 1 10\n{arcs}"
    assert watch(layout, "--samples", "100")

# A rack of 105 touching marbles, at speeds up to the fastest that a layout may ask for.
rack = ["ring 600", "shooter taw 0 -320 25", "speed 5 10", "out m13_0 m13_13"]
for row in range(14):
    for column in range(row + 1):
        rack.append(f"marble m{row}_{column} {16 * column - 8 * row} {8 * math.sqrt(3) * row - 60}")
assert watch("\n".join(rack), "--samples", "20")
