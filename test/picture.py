#!/usr/bin/env python3
"""Reads the built program's SVG back, and checks it against histories worked out here."""
import collections
import csv
import datetime
import io
import itertools
import math
import os
import re
import subprocess
import xml.etree.ElementTree as xml

STAGES = {
    "#a9b4bf": "arrival",
    "#4f9bd9": "drafting",
    "#f4bd3f": "legal review",
    "#14705f": "signature",
    "#e2574c": "rework",
}
Letter = collections.namedtuple("Letter", "days is_open")


def run(*arguments):
    return subprocess.check_output([os.environ["PROGRAM"], *arguments], encoding="utf-8")


def read_letters(log):
    """A sample's rows are in order, and all on working days."""
    moves = collections.defaultdict(list)
    for row in csv.DictReader(io.StringIO(log)):
        moves[row["letter"]].append((datetime.date.fromisoformat(row["date"]), row["step"]))
    last_date = max(rows[-1][0] for rows in moves.values())

    letters = {}
    for name, rows in moves.items():
        is_open = rows[-1][1] != "sent"
        date, days = rows[0][0], []
        while date <= (last_date if is_open else rows[-1][0]):
            if date.weekday() < 5:
                days.append([step for on, step in rows if on <= date and step != "sent"][-1])
            date += datetime.timedelta(days=1)
        letters[name] = Letter(days, is_open)
    return letters


def drawn_days(group):
    boxes = group.findall("{*}rect")
    return [STAGES[box.get("fill")] for box in boxes for _ in range(int(box.get("width")))]


def open_marks(group):
    return len(group.findall("{*}path[@class='open']"))


def check_band(band, members, letters, step):
    """Returns the height in pixels that the band gives each letter."""
    top = open_stripes = 0
    for stripe in band[0]:
        name = stripe[0].text.split(":")[0]
        days, is_open = letters[name]
        assert name in members and drawn_days(stripe) == days, name
        start = 0 if step == "arrival" else -(days.index(step) if step in days else len(days))
        assert (int(stripe[1].get("x")), int(stripe[1].get("y"))) == (start, top), name
        top += int(stripe[1].get("height"))
        open_stripes += is_open
    assert top == len(members)
    assert open_marks(band) == open_stripes
    assert (open_stripes > 0) == any(letters[name].is_open for name in members)
    return re.search(r"scale\(\S+ (\S+)\)", band[0].get("transform"))[1]


def check_card(card, members, letters):
    _, count, completion, caption = [text.text for text in card.findall("{*}text")[:4]]
    assert count.startswith(f"{len(members):,} letters"), count

    name = caption.split(":")[0]
    assert name in members and drawn_days(card.find("{*}g")) == letters[name].days, name
    assert open_marks(card) == letters[name].is_open

    times = sorted(len(letters[name].days) for name in members if not letters[name].is_open)
    half, most = (times[math.ceil(len(times) * percent / 100) - 1] for percent in (50, 90))
    assert completion == (
        f"{len(times):,} sent: half within {half} days, 90% within {most}"
        f" · {len(members) - len(times):,} still open"
    ), completion


def main():
    run("sample", "--out", "log.csv")
    with open("log.csv") as log:
        letters = read_letters(log.read())

    families = collections.defaultdict(list)
    for row in csv.DictReader(io.StringIO(run("list", "log.csv"))):
        families[row["family"]].append(row["letter"])
    assert sorted(sum(families.values(), [])) == sorted(letters)

    for step, stripes in itertools.product(["arrival", "legal review", "sent"], [1000, 130, 1]):
        options = ["--align", step.replace(" ", "-"), "--stripes", str(stripes)]
        svg = xml.fromstring(run("chart", "log.csv", *options))
        bands, cards = svg.findall("{*}g[@class='band']"), svg.findall("{*}g[@class='card']")
        assert len(bands) == len(cards) == len(families) == 6
        assert stripes <= sum(len(band[0]) for band in bands) <= min(stripes + 4 * 6, 1000)

        letter_heights = set()
        for band, card, members in zip(bands, cards, families.values()):
            letter_heights.add(check_band(band, members, letters, step))
            check_card(card, members, letters)
        assert len(letter_heights) == 1


main()
