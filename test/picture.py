#!/usr/bin/env python3
"""Reads the built program's SVG back, and checks it against histories that model.py works out."""
import collections
import csv
import datetime
import io
import itertools
import os
import pathlib
import re
import subprocess
import xml.etree.ElementTree as xml
from fractions import Fraction

import logs
import model
from model import counted

STAGES = {
    "#a9b4bf": "waiting",
    "#4f9bd9": "drafting",
    "#f4bd3f": "legal review",
    "#14705f": "signature",
    "#e2574c": "rework",
}
INK = "#22272e"
STUCK = "#b5179e"
BAND = "#efede6"
CUT_WIDTH = 14
PLACES = {**STAGES, "#efede6": "sent", "url(#unknown)": "not yet known"}
Box = collections.namedtuple("Box", "left top right bottom")
Family = collections.namedtuple("Family", "representative members")


def run(*arguments):
    return subprocess.check_output([os.environ["PROGRAM"], *arguments], encoding="utf-8")


def numbers(text):
    return [float(number) for number in re.findall(r"-?[\d.]+(?:e-?\d+)?", text)]


def near(a, b):
    """The picture's lengths are rounded to 0.01 pixels, and a position adds up to three of them."""
    return abs(a - b) <= 0.016


def box_of(rect):
    x, y, width, height = (float(rect.get(name)) for name in ("x", "y", "width", "height"))
    return Box(x, y, x + width, y + height)


class Scaled:
    """A group whose units are days across and letters down."""

    def __init__(self, group):
        assert re.fullmatch(r"translate\(\S+ \S+\) scale\(\S+ \S+\)", group.get("transform"))
        self.left, self.top, self.day_width, self.letter_height = numbers(group.get("transform"))

    def x(self, day):
        return self.left + day * self.day_width

    def y(self, letters):
        return self.top + letters * self.letter_height


def drawn_days(group):
    """Returns each day that's painted, with its stage."""
    return [
        (day, STAGES[rect.get("fill")])
        for rect in group.findall("{*}rect")
        for day in range(int(box_of(rect).left), int(box_of(rect).right))
    ]


def check_stripe(stripe, letter, step, axis, scale, y):
    """Returns where its dotted marks should be, and where its arrowhead should."""
    days = list(enumerate(letter.days, model.start_of(letter, step)))
    shown = [(day, stage) for day, stage in days if axis.first <= day < axis.last]
    assert drawn_days(stripe) == shown, letter
    assert all((day, stage) in shown for day, stage in days if -30 <= day < 30), letter

    cuts, x = [], scale.x(min(days[-1][0] + 1, axis.last))
    if days[0][0] < axis.first:
        cuts.append((scale.x(axis.first) - CUT_WIDTH, y))
    if days[-1][0] >= axis.last:
        cuts.append((x, y))
        x += CUT_WIDTH
    return cuts, [(x, y)] if letter.is_open else []


def check_cut_marks(group, cuts):
    marks = group.findall("{*}path[@class='cut']")
    assert len(marks) == len(cuts)
    for mark, (x, y) in zip(marks, cuts):
        left, level, width = numbers(mark.get("d"))
        assert x < left < left + width < x + CUT_WIDTH and near(level, y), (mark.get("d"), x, y)


def check_open_marks(group, ends):
    """There has to be an arrowhead at each of `ends`, pointing right, and no other."""
    marks = group.findall("{*}path[@class='open']")
    assert len(marks) == len(ends)
    for mark, (x, y) in zip(marks, ends):
        left, top, out, down, back, down_again = numbers(mark.get("d"))
        assert near(left, x) and near(top + down, y), (mark.get("d"), x, y)
        assert out == -back and down == down_again and min(out, down) >= 2.5
        assert mark.get("fill") == INK


def check_stuck_marks(group, ends):
    """There has to be a large, double arrowhead at each of `ends`, and no other."""
    marks = group.findall("{*}path[@class='stuck']")
    assert len(marks) == len(ends)
    for mark, (x, y) in zip(marks, ends):
        left, top, out, down, *rest = numbers(mark.get("d"))
        assert near(left, x) and near(top + down, y), (mark.get("d"), x, y)
        assert rest == [-out, down, out, 0, out, down, -out, down] and min(out, down) >= 5
        assert 2 * out <= CUT_WIDTH and mark.get("fill") == STUCK


def check_ticks(parent, scale):
    """The labels on the axis have to stand where the stripes put those days."""
    ticks = parent.findall("{*}text[@font-size='11'][@text-anchor='middle']")
    assert len({tick.text for tick in ticks}) >= 2
    for tick in ticks:
        assert near(float(tick.get("x")), scale.x(int(tick.text))), tick.text


def check_band(band, backdrop, members, letters, stuck, step, axis):
    """`backdrop` is the box that was laid out for the band."""
    scale = Scaled(band[0])
    assert near(scale.x(axis.first), backdrop.left)
    assert 2 * CUT_WIDTH - 0.01 <= backdrop.right - scale.x(axis.last) <= 3 * CUT_WIDTH

    top, all_cuts, open_ends, stuck_ends, kinds = 0, [], [], [], []
    for stripe in band[0]:
        name, words = stripe[0].text.split(": ")
        letter = letters[name]
        height = int(re.search(r"stands for (\d+)|$", words)[1] or 1)
        others = f" (stands for {height} letters)" if height > 1 else ""
        status = "still open and stuck" if name in stuck else "still open" if letter.is_open else "sent"
        assert name in members and words == f"{model.in_words(letter)}, {status}{others}", name
        assert stripe.get("fill-opacity") == ("1" if step in letter.first_days else "0.35"), name

        boxes = map(box_of, stripe.findall("{*}rect"))
        assert all((box.top, box.bottom) == (top, top + height) for box in boxes), name
        cuts, ends = check_stripe(stripe, letter, step, axis, scale, scale.y(top + height / 2))
        all_cuts += cuts
        (stuck_ends if name in stuck else open_ends).extend(ends)
        kinds += [model.kind_of(letter, name in stuck, step)] * height
        top += height

    assert kinds == sorted(model.kind_of(letters[name], name in stuck, step) for name in members)
    assert near(scale.y(0), backdrop.top) and near(scale.y(top), backdrop.bottom)
    check_cut_marks(band, all_cuts)
    check_open_marks(band, open_ends)
    check_stuck_marks(band, stuck_ends)


def check_shares(backdrops, families, page_height):
    """Each band has its family's share of the pixels, and they're stacked on the page in order."""
    heights = [box.bottom - box.top for box in backdrops]
    letters = sum(map(len, families))
    for height, members in zip(heights, families):
        share = len(members) / letters
        rounding = 0.005 * (1 + share * len(heights))
        assert abs(height - share * sum(heights)) <= rounding, (heights, len(members))
    assert sum(heights) >= min(1000, 24 * letters) - 0.005 * len(heights)

    edges = [edge for box in backdrops for edge in (box.top, box.bottom)]
    assert edges == sorted(edges) and 0 < edges[0] and edges[-1] < page_height


def level_at(path, x):
    """Returns the y of a layer's top edge, which goes in steps from left to right."""
    steps = re.findall(r"V([\d.]+)H([\d.]+)", path.get("d"))
    return next(float(y) for y, until in steps if x < float(until))


def check_day_by_day(card, scale, family, days):
    """On each day, the part of the chart that's left showing a place has to be that place's share."""
    layers = [path for path in card.findall("{*}path") if path.get("class") is None]
    left, bottom, top = numbers(layers[0].get("d"))[:3]
    assert near(left, scale.x(0)) and bottom - top >= 50
    assert all(numbers(layer.get("d"))[:2] == [left, bottom] for layer in layers)
    assert all(near(numbers(layer.get("d"))[-2], scale.x(days)) for layer in layers)

    for day in range(days):
        showing, covered_to = collections.Counter(), bottom
        for layer in reversed(layers):
            level = min(level_at(layer, scale.x(day + 0.5)), covered_to)
            showing[PLACES[layer.get("fill")]] += covered_to - level
            covered_to = level
        census = collections.Counter(model.place_on(day, letter) for letter in family)
        for place in PLACES.values():
            assert near(showing[place], (bottom - top) * census[place] / len(family)), (day, place)


def check_count(text, size, total):
    count, share = text.split(" · ")
    assert count == counted(size, "letter", "letters"), text
    if size * 1000 < total:
        assert share == "under 0.1%", text
    else:
        assert re.fullmatch(r"\d+(\.\d)?%", share), text
        assert abs(Fraction(share[:-1]) - Fraction(100 * size, total)) <= Fraction(1, 20), text


def check_card(card, number, listed, letters, stuck):
    family = [letters[name] for name in listed.members]
    title, count, completion, caption = [text.text for text in card.findall("{*}text")[:4]]
    assert title == f"Family {number}"
    check_count(count, len(family), len(letters))
    assert completion == model.completion_of(family, len(stuck.intersection(listed.members))), completion

    representative = letters[listed.representative]
    whole = f"{listed.representative}: {model.in_words(representative, '›')}"
    assert caption == (whole if len(whole) <= 78 else whole[:77] + "…"), caption

    stripe, axis = card.find("{*}g"), model.axis_of(letters, "arrival")
    is_longer = len(representative.days) > axis.last
    assert is_longer == any(text.text == "on a longer scale" for text in card.findall("{*}text"))
    if is_longer:
        lengths = [len(letter.days) for letter in family]
        axis = model.Axis(0, max(days for days in lengths if days <= 3 * len(representative.days)))

    scale = Scaled(stripe)
    assert drawn_days(stripe) == list(enumerate(representative.days)), listed.representative
    assert scale.x(len(representative.days)) < box_of(card.find("{*}rect")).right
    cuts, ends = check_stripe(stripe, representative, "arrival", axis, scale, scale.y(0.5))
    check_cut_marks(card, cuts)
    check_open_marks(card, [] if listed.representative in stuck else ends)
    check_stuck_marks(card, ends if listed.representative in stuck else [])
    check_ticks(card, scale)
    check_day_by_day(card, scale, family, axis.last)


def check_heading(svg, letters, stuck, families, stripes, as_of):
    still_open = sum(letter.is_open for letter in letters.values())
    if stripes == len(letters):
        scale = "Each stripe is one letter."
    else:
        scale = f"They're thinned to {counted(stripes, 'stripe', 'stripes')},"
        scale += " and each family keeps its share of the height."
    of_those = f", {len(stuck):,} of them stuck" if stuck else ""
    heading = svg.findall("{*}text")[1].text
    assert heading == (
        f"{counted(len(letters), 'letter', 'letters')} in {counted(families, 'family', 'families')},"
        f" with {still_open:,} still open on {as_of}{of_those}. {scale}"
    ), heading


def check_listing(listing, letters):
    """Returns the families, in order."""
    rows = list(csv.DictReader(io.StringIO(listing)))
    assert sorted(row["letter"] for row in rows) == sorted(letters)
    families = {}
    for row in rows:
        family = families.setdefault(int(row["family"]), Family(row["representative"], []))
        assert row["representative"] == family.representative
        family.members.append(row["letter"])
    assert list(families) == list(range(1, len(families) + 1))
    assert all(family.representative in family.members for family in families.values())

    wholes = [letters[family.representative].days for family in families.values()]
    assert list(map(len, wholes)) == sorted(map(len, wholes))
    sent = [sum(not letters[name].is_open for name in family.members) for family in families.values()]
    assert all(letters[family.representative].is_open != any(sent) for family in families.values())

    for row in rows:
        days, is_open, _ = letters[row["letter"]]
        assert row["history"] == model.in_words(letters[row["letter"]]), row
        ending = ("open", "") if is_open else ("sent", str(len(days)))
        assert (row["status"], row["days_to_send"]) == ending, row
        tables = [model.edits_to_beginnings(days, whole) for whole in wholes]
        if is_open and any(sent):
            ranks = [(min(counts), -size) for counts, size in zip(tables, sent)]
        else:
            ranks = [(counts[-1], 0) for counts in tables]
        assert int(row["edits"]) == min(ranks)[0], row
        assert int(row["family"]) == ranks.index(min(ranks)) + 1, row
    return list(families.values())


def check_backlog(backlog, letters, families, outlooks):
    number_of = {name: at + 1 for at, family in enumerate(families) for name in family.members}
    expected = ["letter,family,age,stage,days_in_stage,limit,stuck,half_within,ninety_within"]
    by_name = sorted(outlooks.items())
    for name, own in sorted(by_name, key=lambda pair: (not pair[1].is_stuck, -pair[1].days_in_stage)):
        cells = [name, number_of[name], len(letters[name].days), own.stage, own.days_in_stage, own.limit]
        cells += ["yes" if own.is_stuck else "no", own.half_within, own.ninety_within]
        expected.append(",".join("" if cell is None else str(cell) for cell in cells))
    assert backlog.splitlines() == expected, (backlog, expected)


def check_picture(svg, letters, stuck, families, step, stripes, as_of):
    bands, cards = svg.findall("{*}g[@class='band']"), svg.findall("{*}g[@class='card']")
    # The key has a swatch of the bands' color too.
    boxes = map(box_of, svg.findall(f"{{*}}rect[@fill='{BAND}']"))
    backdrops = [box for box in boxes if box.right - box.left > 100]
    assert len(bands) == len(cards) == len(backdrops) == len(families)
    check_shares(backdrops, [family.members for family in families], float(svg.get("height")))
    assert len({Scaled(band[0]).letter_height for band in bands}) == 1

    drawn = sum(len(band[0]) for band in bands)
    spare = sum(6 if stuck.intersection(family.members) else 4 for family in families)
    assert min(stripes, len(letters)) <= drawn <= min(stripes + spare, len(letters))
    check_heading(svg, letters, stuck, len(families), drawn, as_of)

    # The key explains the mark just if it's used.
    explained = [text for text in svg.findall("{*}text") if text.text.startswith("stuck: ")]
    assert len(explained) == len(svg.findall("{*}path[@class='stuck']")) == bool(stuck)

    # The line that the stripes are aligned on is at day 0. Arrival needs none.
    lines = [box_of(rect) for rect in svg.findall(f"{{*}}rect[@fill='{INK}']")]
    assert len(lines) == (step != "arrival")
    assert all(near((line.left + line.right) / 2, Scaled(bands[0][0]).x(0)) for line in lines)

    axis, ribbons = model.axis_of(letters, step), svg.findall(f"{{*}}path[@fill='{BAND}']")
    for at, family in enumerate(families):
        check_ticks(svg, Scaled(bands[at][0]))
        check_band(bands[at], backdrops[at], family.members, letters, stuck, step, axis)
        check_ribbon(ribbons[at], backdrops[at], box_of(cards[at].find("{*}rect")))
        check_card(cards[at], at + 1, family, letters, stuck)


def check_ribbon(ribbon, backdrop, frame):
    """It's what tells a reader which card is a band's."""
    outline = numbers(ribbon.get("d"))
    assert near(outline[0], backdrop.right) and near(outline[1], backdrop.top)
    assert near(outline[-1], backdrop.bottom)
    assert near(outline[6], frame.left) and frame.top <= outline[7] < outline[8] <= frame.bottom


def check_dissolved(listing, letters, found, min_size):
    """`found` are the families without --min-size. Returns those that are left."""
    families = check_listing(listing, letters)
    left = model.representatives_left(letters, [family.representative for family in found], min_size)
    assert [family.representative for family in families] == left
    assert len(families) == 1 or all(len(family.members) >= min_size for family in families)
    return families


def check_log(
    log, steps, thinnings, count=6, holidays=(), as_of=None, order=None, limits=None, min_size=None
):
    """Returns the pictures."""
    order = order or ("oldest-first" if model.needs_order(log) else None)
    letters, last_date = model.read_letters(log, holidays, as_of, order)
    pathlib.Path("log.csv").write_text(log)
    pathlib.Path("holidays").write_text("".join(f"{date}\n" for date in holidays))
    reading = ["log.csv", "--families", str(count)]
    reading += ["--holidays", "holidays"] if holidays else []
    reading += ["--as-of", str(as_of)] if as_of else []
    reading += ["--order", order] if order else []

    families = check_listing(run("list", *reading), letters)
    sent = [letter for letter in letters.values() if not letter.is_open]
    assert len(families) == min(count, len({tuple(letter.days) for letter in sent or letters.values()}))

    if min_size:
        reading += ["--min-size", str(min_size)]
        families = check_dissolved(run("list", *reading), letters, families, min_size)

    if limits:
        named = [f"{stage.replace(' ', '-')}={days}" for stage, days in limits.items()]
        reading += ["--limits", ",".join(named)]
    outlooks = model.outlooks(letters, limits or {})
    check_backlog(run("backlog", *reading), letters, families, outlooks)
    stuck = {name for name, outlook in outlooks.items() if outlook.is_stuck}

    pictures = []
    for step, stripes in itertools.product(steps, thinnings):
        print("checking", len(letters), "letters:", *reading, step, stripes)
        options = ["--align", step.replace(" ", "-"), "--stripes", str(stripes)]
        pictures.append(xml.fromstring(run("chart", *reading, *options)))
        check_picture(pictures[-1], letters, stuck, families, step, stripes, last_date)
    return pictures


def check_refusal(log, as_of, order):
    """The log is refused if the model says so, and otherwise every letter is listed in full."""
    pathlib.Path("log.csv").write_text(log)
    reading = ["log.csv", "--as-of", str(as_of), *(["--order", order] if order else [])]
    if model.is_refused(log, as_of, order):
        for command in ("list", "chart", "backlog"):
            outcome = subprocess.run([os.environ["PROGRAM"], command, *reading], capture_output=True)
            assert (outcome.returncode, outcome.stdout) == (1, b""), (log, reading)
        return

    letters, _ = model.read_letters(log, (), as_of, order)
    rows = csv.DictReader(io.StringIO(run("list", *reading)))
    assert sorted((row["letter"], row["history"]) for row in rows) == sorted(
        (name, model.in_words(letter)) for name, letter in letters.items()
    ), (log, reading)


def main():
    for seed, order in itertools.product(range(200), [None, "oldest-first", "newest-first"]):
        check_refusal(*logs.doubtful_log(seed), order)

    check_log(run("sample"), ["arrival", "legal review", "sent"], [1000, 130, 1])

    # The holidays are out of order, with a repeat and a Saturday.
    dates = ["2024-01-01", "2023-12-25", "2023-12-26", "2023-11-23", "2023-12-25", "2023-12-30"]
    holidays = list(map(datetime.date.fromisoformat, dates))
    steps = ["arrival", *model.WORK, "sent"]

    # The office is shown on the log's last date, a Friday, a Sunday, a holiday, and after its end.
    for seed, as_of in enumerate([None, "2023-12-15", "2023-12-17", "2023-12-26", "2024-03-01"]):
        as_of = as_of and datetime.date.fromisoformat(as_of)
        check_log(logs.untidy_log(seed, 150), steps, [1000, 20], 4, holidays, as_of)

    check_log(logs.untidy_log(5, 150), steps, [1000, 20], 4, holidays, order="newest-first")

    # The office's own limits are below the usual ones, and above.
    limits = {"waiting": 1, "legal review": 2, "rework": 40}
    check_log(logs.untidy_log(7, 150), steps, [1000, 20], 4, holidays, limits=limits)

    # Tiny logs have families of one.
    for letters in (1, 2, 5):
        check_log(logs.untidy_log(letters, letters), steps, [1000, 1], 3, holidays)

    # Nothing has been sent, so open letters represent the families.
    rows = logs.untidy_log(6, 40).splitlines(keepends=True)
    unsent = "".join(row for row in rows if not row.startswith("sent,"))
    check_log(unsent, steps, [1000, 5], 3, holidays)
    check_log(unsent, steps, [1000, 5], 3, holidays, limits=dict.fromkeys(model.WORK, 20))

    # Some families are dissolved, or all but one, with sent letters and without.
    for min_size in (2, 6, 15, 1000):
        check_log(logs.untidy_log(8, 100), ["arrival"], [1000, 20], 20, holidays, min_size=min_size)
        check_log(unsent, ["arrival"], [1000], 12, holidays, min_size=min_size)

    # A few letters are far slower than the rest, with none in between.
    for seed, slow_days in enumerate([30, 60, 400]):
        check_log(logs.two_speed_log(seed, slow_days), steps, [1000], 3)

    # Stripes are cut off. With this many families the sent one is a representative, whole on its card.
    log = logs.untidy_log(9, 100) + logs.FORGOTTEN
    for svg in check_log(log, ["arrival", "legal review", "sent"], [1000], 8, holidays):
        assert svg.find("{*}g[@class='band']/{*}path[@class='cut']") is not None
        assert svg.find("{*}g[@class='card']/{*}path[@class='cut']") is None

    # A tenth of the letters were forgotten, or most were.
    for forgotten in (5, 100):
        log = logs.untidy_log(10, 50) + logs.forgotten_rows(forgotten, forgotten)
        check_log(log, steps, [1000, 20], 3, holidays)


main()
