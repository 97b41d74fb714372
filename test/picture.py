#!/usr/bin/env python3
"""Reads the built program's SVG back, and checks it against histories worked out here."""
import collections
import csv
import datetime
import io
import itertools
import math
import os
import re
import subprocess
import xml.etree.ElementTree as xml

STAGES = {
    "#a9b4bf": "arrival",
    "#4f9bd9": "drafting",
    "#f4bd3f": "legal review",
    "#14705f": "signature",
    "#e2574c": "rework",
}
INK = "#22272e"
BAND = "#efede6"
Box = collections.namedtuple("Box", "left top right bottom")
Letter = collections.namedtuple("Letter", "days is_open")


def run(*arguments):
    return subprocess.check_output([os.environ["PROGRAM"], *arguments], encoding="utf-8")


def read_letters(log):
    """A sample's rows are in order, and all on working days."""
    moves = collections.defaultdict(list)
    for row in csv.DictReader(io.StringIO(log)):
        moves[row["letter"]].append((datetime.date.fromisoformat(row["date"]), row["step"]))
    last_date = max(rows[-1][0] for rows in moves.values())

    letters = {}
    for name, rows in moves.items():
        is_open = rows[-1][1] != "sent"
        date, days = rows[0][0], []
        while date <= (last_date if is_open else rows[-1][0]):
            if date.weekday() < 5:
                days.append([step for on, step in rows if on <= date and step != "sent"][-1])
            date += datetime.timedelta(days=1)
        letters[name] = Letter(days, is_open)
    return letters


def numbers(text):
    return [float(number) for number in re.findall(r"-?[\d.]+(?:e-?\d+)?", text)]


def near(a, b):
    """The picture's lengths are rounded to 0.01 pixels, and a position adds up to three of them."""
    return abs(a - b) <= 0.016


def box_of(rect):
    x, y, width, height = (float(rect.get(name)) for name in ("x", "y", "width", "height"))
    return Box(x, y, x + width, y + height)


class Scaled:
    """A group whose units are days across and letters down."""

    def __init__(self, group):
        assert re.fullmatch(r"translate\(\S+ \S+\) scale\(\S+ \S+\)", group.get("transform"))
        self.left, self.top, self.day_width, self.letter_height = numbers(group.get("transform"))

    def x(self, day):
        return self.left + day * self.day_width

    def y(self, letters):
        return self.top + letters * self.letter_height


def drawn_days(group):
    """Returns each day that's painted, with its stage."""
    return [
        (day, STAGES[rect.get("fill")])
        for rect in group.findall("{*}rect")
        for day in range(int(box_of(rect).left), int(box_of(rect).right))
    ]


def check_open_marks(group, ends):
    """There has to be an arrowhead at each of `ends`, pointing right, and no other."""
    marks = group.findall("{*}path[@class='open']")
    assert len(marks) == len(ends)
    for mark, (x, y) in zip(marks, ends):
        left, top, out, down, back, down_again = numbers(mark.get("d"))
        assert near(left, x) and near(top + down, y), (mark.get("d"), x, y)
        assert out == -back and down == down_again and min(out, down) >= 2.5
        assert mark.get("fill") == INK


def check_ticks(parent, scale):
    """The labels on the axis have to stand where the stripes put those days."""
    ticks = parent.findall("{*}text[@font-size='11'][@text-anchor='middle']")
    assert len({tick.text for tick in ticks}) >= 2
    for tick in ticks:
        assert near(float(tick.get("x")), scale.x(int(tick.text))), tick.text


def check_band(band, backdrop, members, letters, step):
    """`backdrop` is the box that was laid out for the band."""
    scale = Scaled(band[0])
    top, open_ends, open_height = 0, [], 0
    for stripe in band[0]:
        name = stripe[0].text.split(":")[0]
        days, is_open = letters[name]
        start = 0 if step == "arrival" else -(days.index(step) if step in days else len(days))
        assert name in members and drawn_days(stripe) == list(enumerate(days, start)), name

        boxes = [box_of(rect) for rect in stripe.findall("{*}rect")]
        bottom = boxes[0].bottom
        assert all((box.top, box.bottom) == (top, bottom) for box in boxes), name
        left, right = scale.x(boxes[0].left), scale.x(boxes[-1].right)
        assert backdrop.left - 0.01 <= left < right < backdrop.right, name
        if is_open:
            open_ends.append((right, scale.y((top + bottom) / 2)))
            open_height += bottom - top
        top = bottom

    assert top == len(members)
    assert near(scale.y(0), backdrop.top) and near(scale.y(top), backdrop.bottom)
    assert open_height == sum(letters[name].is_open for name in members)
    check_open_marks(band, open_ends)


def check_shares(backdrops, families, page_height):
    """Each band has its family's share of the pixels, and they're stacked on the page in order."""
    heights = [box.bottom - box.top for box in backdrops]
    letters = sum(map(len, families))
    for height, members in zip(heights, families):
        share = len(members) / letters
        rounding = 0.005 * (1 + share * len(heights))
        assert abs(height - share * sum(heights)) <= rounding, (heights, len(members))
    assert sum(heights) >= min(1000, 24 * letters) - 0.005 * len(heights)

    edges = [edge for box in backdrops for edge in (box.top, box.bottom)]
    assert edges == sorted(edges) and 0 < edges[0] and edges[-1] < page_height


def check_card(card, members, letters):
    _, count, completion, caption = [text.text for text in card.findall("{*}text")[:4]]
    assert count.startswith(f"{len(members):,} letters"), count

    name = caption.split(":")[0]
    days, is_open = letters[name]
    stripe = card.find("{*}g")
    assert name in members and drawn_days(stripe) == list(enumerate(days)), name
    scale = Scaled(stripe)
    check_ticks(card, scale)
    check_open_marks(card, [(scale.x(len(days)), scale.y(0.5))] if is_open else [])

    times = sorted(len(letters[name].days) for name in members if not letters[name].is_open)
    half, most = (times[math.ceil(len(times) * percent / 100) - 1] for percent in (50, 90))
    assert completion == (
        f"{len(times):,} sent: half within {half} days, 90% within {most}"
        f" · {len(members) - len(times):,} still open"
    ), completion


def main():
    run("sample", "--out", "log.csv")
    with open("log.csv") as log:
        letters = read_letters(log.read())

    families = collections.defaultdict(list)
    for row in csv.DictReader(io.StringIO(run("list", "log.csv"))):
        families[row["family"]].append(row["letter"])
    assert sorted(sum(families.values(), [])) == sorted(letters)

    for step, stripes in itertools.product(["arrival", "legal review", "sent"], [1000, 130, 1]):
        options = ["--align", step.replace(" ", "-"), "--stripes", str(stripes)]
        svg = xml.fromstring(run("chart", "log.csv", *options))
        bands, cards = svg.findall("{*}g[@class='band']"), svg.findall("{*}g[@class='card']")
        assert len(bands) == len(cards) == len(families) == 6
        assert stripes <= sum(len(band[0]) for band in bands) <= min(stripes + 4 * 6, 1000)

        # The key has a swatch of the bands' color too.
        boxes = map(box_of, svg.findall(f"{{*}}rect[@fill='{BAND}']"))
        backdrops = [box for box in boxes if box.right - box.left > 100]
        assert len(backdrops) == len(families)
        check_shares(backdrops, list(families.values()), float(svg.get("height")))

        for band, backdrop, card, members in zip(bands, backdrops, cards, families.values()):
            check_ticks(svg, Scaled(band[0]))
            check_band(band, backdrop, members, letters, step)
            check_card(card, members, letters)
        assert len({Scaled(band[0]).letter_height for band in bands}) == 1


main()
