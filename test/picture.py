#!/usr/bin/env python3
"""Reads the built program's SVG back, and checks it against histories worked out here."""
import collections
import csv
import datetime
import io
import itertools
import math
import os
import re
import subprocess
import xml.etree.ElementTree as xml
from fractions import Fraction

STAGES = {
    "#a9b4bf": "arrival",
    "#4f9bd9": "drafting",
    "#f4bd3f": "legal review",
    "#14705f": "signature",
    "#e2574c": "rework",
}
INK = "#22272e"
BAND = "#efede6"
PLACES = {**STAGES, "#efede6": "sent", "url(#unknown)": "not yet known"}
Box = collections.namedtuple("Box", "left top right bottom")
Letter = collections.namedtuple("Letter", "days is_open")


def run(*arguments):
    return subprocess.check_output([os.environ["PROGRAM"], *arguments], encoding="utf-8")


def read_letters(log):
    """A sample's rows are in order, and all on working days."""
    moves = collections.defaultdict(list)
    for row in csv.DictReader(io.StringIO(log)):
        moves[row["letter"]].append((datetime.date.fromisoformat(row["date"]), row["step"]))
    last_date = max(rows[-1][0] for rows in moves.values())

    letters = {}
    for name, rows in moves.items():
        is_open = rows[-1][1] != "sent"
        date, days = rows[0][0], []
        while date <= (last_date if is_open else rows[-1][0]):
            if date.weekday() < 5:
                days.append([step for on, step in rows if on <= date and step != "sent"][-1])
            date += datetime.timedelta(days=1)
        letters[name] = Letter(days, is_open)
    return letters, last_date


def numbers(text):
    return [float(number) for number in re.findall(r"-?[\d.]+(?:e-?\d+)?", text)]


def near(a, b):
    """The picture's lengths are rounded to 0.01 pixels, and a position adds up to three of them."""
    return abs(a - b) <= 0.016


def box_of(rect):
    x, y, width, height = (float(rect.get(name)) for name in ("x", "y", "width", "height"))
    return Box(x, y, x + width, y + height)


class Scaled:
    """A group whose units are days across and letters down."""

    def __init__(self, group):
        assert re.fullmatch(r"translate\(\S+ \S+\) scale\(\S+ \S+\)", group.get("transform"))
        self.left, self.top, self.day_width, self.letter_height = numbers(group.get("transform"))

    def x(self, day):
        return self.left + day * self.day_width

    def y(self, letters):
        return self.top + letters * self.letter_height


def drawn_days(group):
    """Returns each day that's painted, with its stage."""
    return [
        (day, STAGES[rect.get("fill")])
        for rect in group.findall("{*}rect")
        for day in range(int(box_of(rect).left), int(box_of(rect).right))
    ]


def check_open_marks(group, ends):
    """There has to be an arrowhead at each of `ends`, pointing right, and no other."""
    marks = group.findall("{*}path[@class='open']")
    assert len(marks) == len(ends)
    for mark, (x, y) in zip(marks, ends):
        left, top, out, down, back, down_again = numbers(mark.get("d"))
        assert near(left, x) and near(top + down, y), (mark.get("d"), x, y)
        assert out == -back and down == down_again and min(out, down) >= 2.5
        assert mark.get("fill") == INK


def check_ticks(parent, scale):
    """The labels on the axis have to stand where the stripes put those days."""
    ticks = parent.findall("{*}text[@font-size='11'][@text-anchor='middle']")
    assert len({tick.text for tick in ticks}) >= 2
    for tick in ticks:
        assert near(float(tick.get("x")), scale.x(int(tick.text))), tick.text


def check_band(band, backdrop, members, letters, step):
    """`backdrop` is the box that was laid out for the band."""
    scale = Scaled(band[0])
    top, open_ends, open_height = 0, [], 0
    for stripe in band[0]:
        name = stripe[0].text.split(":")[0]
        days, is_open = letters[name]
        start = 0 if step == "arrival" else -(days.index(step) if step in days else len(days))
        assert name in members and drawn_days(stripe) == list(enumerate(days, start)), name

        boxes = [box_of(rect) for rect in stripe.findall("{*}rect")]
        bottom = boxes[0].bottom
        assert all((box.top, box.bottom) == (top, bottom) for box in boxes), name
        left, right = scale.x(boxes[0].left), scale.x(boxes[-1].right)
        assert backdrop.left - 0.01 <= left < right < backdrop.right, name
        others = f" (stands for {bottom - top:.0f} letters)" if bottom - top > 1 else ""
        status = "still open" if is_open else "sent"
        assert stripe[0].text == f"{name}: {route(days, '>')}, {status}{others}", stripe[0].text
        if is_open:
            open_ends.append((right, scale.y((top + bottom) / 2)))
            open_height += bottom - top
        top = bottom

    assert top == len(members)
    assert near(scale.y(0), backdrop.top) and near(scale.y(top), backdrop.bottom)
    assert open_height == sum(letters[name].is_open for name in members)
    check_open_marks(band, open_ends)


def check_shares(backdrops, families, page_height):
    """Each band has its family's share of the pixels, and they're stacked on the page in order."""
    heights = [box.bottom - box.top for box in backdrops]
    letters = sum(map(len, families))
    for height, members in zip(heights, families):
        share = len(members) / letters
        rounding = 0.005 * (1 + share * len(heights))
        assert abs(height - share * sum(heights)) <= rounding, (heights, len(members))
    assert sum(heights) >= min(1000, 24 * letters) - 0.005 * len(heights)

    edges = [edge for box in backdrops for edge in (box.top, box.bottom)]
    assert edges == sorted(edges) and 0 < edges[0] and edges[-1] < page_height


def counted(count, one, many):
    return f"{count:,} {one if count == 1 else many}"


def route(days, arrow):
    spells = itertools.groupby("waiting" if day == "arrival" else day for day in days)
    return f" {arrow} ".join(f"{stage} {len(list(run))}" for stage, run in spells)


def place_on(day, letter):
    if day < len(letter.days):
        return letter.days[day]
    return "not yet known" if letter.is_open else "sent"


def level_at(path, x):
    """Returns the y of a layer's top edge, which goes in steps from left to right."""
    steps = re.findall(r"V([\d.]+)H([\d.]+)", path.get("d"))
    return next(float(y) for y, until in steps if x < float(until))


def check_day_by_day(card, scale, family, days):
    """On each day, the part of the chart that's left showing a place has to be that place's share."""
    layers = [path for path in card.findall("{*}path") if path.get("class") is None]
    left, bottom, top = numbers(layers[0].get("d"))[:3]
    assert near(left, scale.x(0)) and bottom - top >= 50
    assert all(numbers(layer.get("d"))[:2] == [left, bottom] for layer in layers)
    assert all(near(numbers(layer.get("d"))[-2], scale.x(days)) for layer in layers)

    for day in range(days):
        showing, covered_to = collections.Counter(), bottom
        for layer in reversed(layers):
            level = min(level_at(layer, scale.x(day + 0.5)), covered_to)
            showing[PLACES[layer.get("fill")]] += covered_to - level
            covered_to = level
        census = collections.Counter(place_on(day, letter) for letter in family)
        for place in PLACES.values():
            assert near(showing[place], (bottom - top) * census[place] / len(family)), (day, place)


def check_count(text, size, total):
    count, share = text.split(" · ")
    assert count == counted(size, "letter", "letters"), text
    if size * 1000 < total:
        assert share == "under 0.1%", text
    else:
        assert re.fullmatch(r"\d+(\.\d)?%", share), text
        assert abs(Fraction(share[:-1]) - Fraction(100 * size, total)) <= Fraction(1, 20), text


def completion_of(family):
    times = sorted(len(letter.days) for letter in family if not letter.is_open)
    still_open = f"{len(family) - len(times):,} still open"
    if not times:
        return f"None sent yet · {still_open}"
    half, most = (times[math.ceil(len(times) * percent / 100) - 1] for percent in (50, 90))
    within = f"half within {counted(half, 'day', 'days')}, 90% within {most}"
    return f"{len(times):,} sent: {within} · {still_open}"


def check_card(card, number, members, letters):
    family = [letters[name] for name in members]
    title, count, completion, caption = [text.text for text in card.findall("{*}text")[:4]]
    assert title == f"Family {number}"
    check_count(count, len(members), len(letters))
    assert completion == completion_of(family), completion

    name = caption.split(":")[0]
    days, is_open = letters[name]
    whole = f"{name}: {route(days, '›')}"
    assert caption == (whole if len(whole) <= 78 else whole[:77] + "…"), caption

    stripe = card.find("{*}g")
    assert name in members and drawn_days(stripe) == list(enumerate(days)), name
    scale = Scaled(stripe)
    check_ticks(card, scale)
    check_open_marks(card, [(scale.x(len(days)), scale.y(0.5))] if is_open else [])
    check_day_by_day(card, scale, family, max(len(letter.days) for letter in letters.values()))


def check_heading(svg, letters, families, stripes, as_of):
    still_open = sum(letter.is_open for letter in letters.values())
    if stripes == len(letters):
        scale = "Each stripe is one letter."
    else:
        scale = f"They're thinned to {counted(stripes, 'stripe', 'stripes')},"
        scale += " and each family keeps its share of the height."
    heading = svg.findall("{*}text")[1].text
    assert heading == (
        f"{counted(len(letters), 'letter', 'letters')} in {counted(families, 'family', 'families')},"
        f" with {still_open:,} still open on {as_of}. {scale}"
    ), heading


def main():
    run("sample", "--out", "log.csv")
    with open("log.csv") as log:
        letters, as_of = read_letters(log.read())

    families = collections.defaultdict(list)
    for row in csv.DictReader(io.StringIO(run("list", "log.csv"))):
        families[row["family"]].append(row["letter"])
    assert sorted(sum(families.values(), [])) == sorted(letters)

    for step, stripes in itertools.product(["arrival", "legal review", "sent"], [1000, 130, 1]):
        options = ["--align", step.replace(" ", "-"), "--stripes", str(stripes)]
        svg = xml.fromstring(run("chart", "log.csv", *options))
        bands, cards = svg.findall("{*}g[@class='band']"), svg.findall("{*}g[@class='card']")
        assert len(bands) == len(cards) == len(families) == 6
        drawn = sum(len(band[0]) for band in bands)
        assert stripes <= drawn <= min(stripes + 4 * 6, 1000)
        check_heading(svg, letters, len(families), drawn, as_of)

        # The key has a swatch of the bands' color too.
        boxes = map(box_of, svg.findall(f"{{*}}rect[@fill='{BAND}']"))
        backdrops = [box for box in boxes if box.right - box.left > 100]
        assert len(backdrops) == len(families)
        check_shares(backdrops, list(families.values()), float(svg.get("height")))

        for band, backdrop, card, (number, members) in zip(bands, backdrops, cards, families.items()):
            check_ticks(svg, Scaled(band[0]))
            check_band(band, backdrop, members, letters, step)
            check_card(card, number, members, letters)
        assert len({Scaled(band[0]).letter_height for band in bands}) == 1


main()
