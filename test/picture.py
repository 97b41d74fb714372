#!/usr/bin/env python3
"""Reads the built program's SVG back, and checks it against model.py."""
import collections
import itertools
import re
import xml.etree.ElementTree as xml
from fractions import Fraction

import model
import offices
import program
from model import counted

STAGES = {
    "#a9b4bf": "waiting",
    "#4f9bd9": "drafting",
    "#f4bd3f": "legal review",
    "#14705f": "signature",
    "#e2574c": "rework",
}
INK = "#22272e"
STUCK = "#b5179e"
BAND = "#efede6"
CUT_WIDTH = 14
PLACES = {**STAGES, "#efede6": "sent", "url(#unknown)": "not yet known"}
Box = collections.namedtuple("Box", "left top right bottom")


def numbers(text):
    return [float(number) for number in re.findall(r"-?[\d.]+(?:e-?\d+)?", text)]


def near(a, b):
    """The picture's lengths are rounded to 0.01 pixels, and a position adds up to three of them."""
    return abs(a - b) <= 0.016


def box_of(rect):
    x, y, width, height = (float(rect.get(name)) for name in ("x", "y", "width", "height"))
    return Box(x, y, x + width, y + height)


class Scaled:
    """A group whose units are days across and letters down."""

    def __init__(self, group):
        assert re.fullmatch(r"translate\(\S+ \S+\) scale\(\S+ \S+\)", group.get("transform"))
        self.left, self.top, self.day_width, self.letter_height = numbers(group.get("transform"))

    def x(self, day):
        return self.left + day * self.day_width

    def y(self, letters):
        return self.top + letters * self.letter_height


def drawn_days(group):
    """Returns each day that's painted, with its stage."""
    return [
        (day, STAGES[rect.get("fill")])
        for rect in group.findall("{*}rect")
        for day in range(int(box_of(rect).left), int(box_of(rect).right))
    ]


def check_stripe(stripe, letter, step, axis, scale, y):
    """Returns where its dotted marks should be, and where its arrowhead should."""
    days = list(enumerate(letter.days, model.start_of(letter, step)))
    shown = [(day, stage) for day, stage in days if axis.first <= day < axis.last]
    assert drawn_days(stripe) == shown, letter
    assert all((day, stage) in shown for day, stage in days if -30 <= day < 30), letter

    cuts, x = [], scale.x(min(days[-1][0] + 1, axis.last))
    if days[0][0] < axis.first:
        cuts.append((scale.x(axis.first) - CUT_WIDTH, y))
    if days[-1][0] >= axis.last:
        cuts.append((x, y))
        x += CUT_WIDTH
    return cuts, [(x, y)] if letter.is_open else []


def check_cut_marks(group, cuts):
    marks = group.findall("{*}path[@class='cut']")
    assert len(marks) == len(cuts)
    for mark, (x, y) in zip(marks, cuts):
        left, level, width = numbers(mark.get("d"))
        assert x < left < left + width < x + CUT_WIDTH and near(level, y), (mark.get("d"), x, y)


def check_open_marks(group, ends):
    """There has to be an arrowhead at each of `ends`, pointing right, and no other."""
    marks = group.findall("{*}path[@class='open']")
    assert len(marks) == len(ends)
    for mark, (x, y) in zip(marks, ends):
        left, top, out, down, back, down_again = numbers(mark.get("d"))
        assert near(left, x) and near(top + down, y), (mark.get("d"), x, y)
        assert out == -back and down == down_again and min(out, down) >= 2.5
        assert mark.get("fill") == INK


def check_stuck_marks(group, ends):
    """There has to be a large, double arrowhead at each of `ends`, and no other."""
    marks = group.findall("{*}path[@class='stuck']")
    assert len(marks) == len(ends)
    for mark, (x, y) in zip(marks, ends):
        left, top, out, down, *rest = numbers(mark.get("d"))
        assert near(left, x) and near(top + down, y), (mark.get("d"), x, y)
        assert rest == [-out, down, out, 0, out, down, -out, down] and min(out, down) >= 5
        assert 2 * out <= CUT_WIDTH and mark.get("fill") == STUCK


def check_ticks(parent, scale):
    """The labels on the axis have to stand where the stripes put those days."""
    ticks = parent.findall("{*}text[@font-size='11'][@text-anchor='middle']")
    assert len({tick.text for tick in ticks}) >= 2
    for tick in ticks:
        assert near(float(tick.get("x")), scale.x(int(tick.text))), tick.text


def check_band(band, backdrop, members, letters, stuck, step, axis):
    """`backdrop` is the box that was laid out for the band."""
    scale = Scaled(band[0])
    assert near(scale.x(axis.first), backdrop.left)
    assert 2 * CUT_WIDTH - 0.01 <= backdrop.right - scale.x(axis.last) <= 3 * CUT_WIDTH

    top, all_cuts, open_ends, stuck_ends, kinds = 0, [], [], [], []
    for stripe in band[0]:
        name, words = stripe[0].text.split(": ")
        letter = letters[name]
        height = int(re.search(r"stands for (\d+)|$", words)[1] or 1)
        others = f" (stands for {height} letters)" if height > 1 else ""
        status = "still open and stuck" if name in stuck else "still open" if letter.is_open else "sent"
        assert name in members and words == f"{model.in_words(letter)}, {status}{others}", name
        assert stripe.get("fill-opacity") == ("1" if step in letter.first_days else "0.35"), name

        boxes = map(box_of, stripe.findall("{*}rect"))
        assert all((box.top, box.bottom) == (top, top + height) for box in boxes), name
        cuts, ends = check_stripe(stripe, letter, step, axis, scale, scale.y(top + height / 2))
        all_cuts += cuts
        (stuck_ends if name in stuck else open_ends).extend(ends)
        kinds += [model.kind_of(letter, name in stuck, step)] * height
        top += height

    assert kinds == sorted(model.kind_of(letters[name], name in stuck, step) for name in members)
    assert near(scale.y(0), backdrop.top) and near(scale.y(top), backdrop.bottom)
    check_cut_marks(band, all_cuts)
    check_open_marks(band, open_ends)
    check_stuck_marks(band, stuck_ends)


def check_shares(backdrops, families, page_height):
    """Each band has its family's share of the pixels, and they're stacked on the page in order."""
    heights = [box.bottom - box.top for box in backdrops]
    letters = sum(map(len, families))
    for height, members in zip(heights, families):
        share = len(members) / letters
        rounding = 0.005 * (1 + share * len(heights))
        assert abs(height - share * sum(heights)) <= rounding, (heights, len(members))
    assert sum(heights) >= min(1000, 24 * letters) - 0.005 * len(heights)

    edges = [edge for box in backdrops for edge in (box.top, box.bottom)]
    assert edges == sorted(edges) and 0 < edges[0] and edges[-1] < page_height


def level_at(path, x):
    """Returns the y of a layer's top edge, which goes in steps from left to right."""
    steps = re.findall(r"V([\d.]+)H([\d.]+)", path.get("d"))
    return next(float(y) for y, until in steps if x < float(until))


def check_day_by_day(card, scale, family, days):
    """On each day, the part of the chart that's left showing a place has to be that place's share."""
    layers = [path for path in card.findall("{*}path") if path.get("class") is None]
    left, bottom, top = numbers(layers[0].get("d"))[:3]
    assert near(left, scale.x(0)) and bottom - top >= 50
    assert all(numbers(layer.get("d"))[:2] == [left, bottom] for layer in layers)
    assert all(near(numbers(layer.get("d"))[-2], scale.x(days)) for layer in layers)

    for day in range(days):
        showing, covered_to = collections.Counter(), bottom
        for layer in reversed(layers):
            level = min(level_at(layer, scale.x(day + 0.5)), covered_to)
            showing[PLACES[layer.get("fill")]] += covered_to - level
            covered_to = level
        census = collections.Counter(model.place_on(day, letter) for letter in family)
        for place in PLACES.values():
            assert near(showing[place], (bottom - top) * census[place] / len(family)), (day, place)


def check_count(text, size, total):
    count, share = text.split(" · ")
    assert count == counted(size, "letter", "letters"), text
    if size * 1000 < total:
        assert share == "under 0.1%", text
    else:
        assert re.fullmatch(r"\d+(\.\d)?%", share), text
        assert abs(Fraction(share[:-1]) - Fraction(100 * size, total)) <= Fraction(1, 20), text


def check_card(card, number, listed, letters, stuck):
    family = [letters[name] for name in listed.members]
    title, count, completion, caption = [text.text for text in card.findall("{*}text")[:4]]
    assert title == f"Family {number}"
    check_count(count, len(family), len(letters))
    assert completion == model.completion_of(family, len(stuck.intersection(listed.members))), completion

    representative = letters[listed.representative]
    whole = f"{listed.representative}: {model.in_words(representative, '›')}"
    assert caption == (whole if len(whole) <= 78 else whole[:77] + "…"), caption

    stripe, axis = card.find("{*}g"), model.axis_of(letters, "arrival")
    is_longer = len(representative.days) > axis.last
    assert is_longer == any(text.text == "on a longer scale" for text in card.findall("{*}text"))
    if is_longer:
        lengths = [len(letter.days) for letter in family]
        axis = model.Axis(0, max(days for days in lengths if days <= 3 * len(representative.days)))

    scale = Scaled(stripe)
    assert drawn_days(stripe) == list(enumerate(representative.days)), listed.representative
    assert scale.x(len(representative.days)) < box_of(card.find("{*}rect")).right
    cuts, ends = check_stripe(stripe, representative, "arrival", axis, scale, scale.y(0.5))
    check_cut_marks(card, cuts)
    check_open_marks(card, [] if listed.representative in stuck else ends)
    check_stuck_marks(card, ends if listed.representative in stuck else [])
    check_ticks(card, scale)
    check_day_by_day(card, scale, family, axis.last)


def check_heading(svg, letters, stuck, families, stripes, as_of):
    still_open = sum(letter.is_open for letter in letters.values())
    if stripes == len(letters):
        scale = "Each stripe is one letter."
    else:
        scale = f"They're thinned to {counted(stripes, 'stripe', 'stripes')},"
        scale += " and each family keeps its share of the height."
    of_those = f", {len(stuck):,} of them stuck" if stuck else ""
    heading = svg.findall("{*}text")[1].text
    assert heading == (
        f"{counted(len(letters), 'letter', 'letters')} in {counted(families, 'family', 'families')},"
        f" with {still_open:,} still open on {as_of}{of_those}. {scale}"
    ), heading


def check_picture(svg, letters, stuck, families, step, stripes, as_of):
    bands, cards = svg.findall("{*}g[@class='band']"), svg.findall("{*}g[@class='card']")
    # The key has a swatch of the bands' color too.
    boxes = map(box_of, svg.findall(f"{{*}}rect[@fill='{BAND}']"))
    backdrops = [box for box in boxes if box.right - box.left > 100]
    assert len(bands) == len(cards) == len(backdrops) == len(families)
    check_shares(backdrops, [family.members for family in families], float(svg.get("height")))
    assert len({Scaled(band[0]).letter_height for band in bands}) == 1

    drawn = sum(len(band[0]) for band in bands)
    spare = sum(6 if stuck.intersection(family.members) else 4 for family in families)
    assert min(stripes, len(letters)) <= drawn <= min(stripes + spare, len(letters))
    check_heading(svg, letters, stuck, len(families), drawn, as_of)

    # The key explains the mark just if it's used.
    explained = [text for text in svg.findall("{*}text") if text.text.startswith("stuck: ")]
    assert len(explained) == len(svg.findall("{*}path[@class='stuck']")) == bool(stuck)

    # The line that the stripes are aligned on is at day 0. Arrival needs none.
    lines = [box_of(rect) for rect in svg.findall(f"{{*}}rect[@fill='{INK}']")]
    assert len(lines) == (step != "arrival")
    assert all(near((line.left + line.right) / 2, Scaled(bands[0][0]).x(0)) for line in lines)

    axis, ribbons = model.axis_of(letters, step), svg.findall(f"{{*}}path[@fill='{BAND}']")
    for at, family in enumerate(families):
        check_ticks(svg, Scaled(bands[at][0]))
        check_band(bands[at], backdrops[at], family.members, letters, stuck, step, axis)
        check_ribbon(ribbons[at], backdrops[at], box_of(cards[at].find("{*}rect")))
        check_card(cards[at], at + 1, family, letters, stuck)


def check_ribbon(ribbon, backdrop, frame):
    """It's what tells a reader which card is a band's."""
    outline = numbers(ribbon.get("d"))
    assert near(outline[0], backdrop.right) and near(outline[1], backdrop.top)
    assert near(outline[-1], backdrop.bottom)
    assert near(outline[6], frame.left) and frame.top <= outline[7] < outline[8] <= frame.bottom


def check_office(office):
    """The families are taken from `list`, which tables.py checks."""
    letters, reading = office.letters, office.save() + office.min_size_option()
    families = program.families_in(program.listed(*reading))
    stuck = {name for name, outlook in office.outlooks.items() if outlook.is_stuck}
    reading += office.limits_option()

    for step, stripes in itertools.product(office.alignments, office.thinnings):
        print("checking", len(letters), "letters:", *reading, step, stripes)
        options = ["--align", step.replace(" ", "-"), "--stripes", stripes]
        svg = xml.fromstring(program.run("chart", *reading, *options))
        check_picture(svg, letters, stuck, families, step, stripes, office.date_shown)
        if office.has_cut_stripes:
            assert svg.find("{*}g[@class='band']/{*}path[@class='cut']") is not None
            assert svg.find("{*}g[@class='card']/{*}path[@class='cut']") is None


def main():
    for office in offices.each():
        check_office(office)


main()
