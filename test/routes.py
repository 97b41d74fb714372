#!/usr/bin/env python3
"""Checks the families of large logs, which have too many histories for the search to weigh all."""
import collections
import datetime
import random

from program import run

DATES = [datetime.date(2023, 1, 2) + datetime.timedelta(days) for days in range(999)]
WEEKDAYS = [str(date) for date in DATES if date.weekday() < 5]
ORDINARY = [("arrival", 1, 5), ("drafting", 1, 10), ("legal review", 1, 15), ("signature", 1, 5)]
REWORKED = ORDINARY + [("rework", 40, 60), ("signature", 1, 5)]

# The sample's letters and families, and its total edits before the pool was drawn by lot.
SAMPLE_EDITS = [
    (10_000, 6, 26_058),
    (30_000, 6, 78_509),
    (100_000, 6, 262_422),
    (1_000_000, 6, 2_630_779),
    (30_000, 10, 64_920),
    (12_000, 15, 22_371),
    (100_000, 12, 207_385),
]


def listed(families):
    """Yields each letter's family, edits and history."""
    for line in run("list", "log.csv", "--families", families).splitlines()[1:]:
        _, family, _, edits, _, _, history = line.split(",")
        yield int(family), int(edits), history


def write_log(letters, one_in):
    rng = random.Random(1)
    with open("log.csv", "w") as log:
        log.write("letter,date,step\n")
        for letter in range(letters):
            day = letter % 500
            for step, fewest, most in ORDINARY if letter % one_in else REWORKED:
                log.write(f"{letter},{WEEKDAYS[day]},{step}\n")
                day += rng.randint(fewest, most)
            log.write(f"{letter},{WEEKDAYS[day - 1]},sent\n")


def check_rework_is_apart(letters, one_in, families):
    sizes = collections.Counter((family, "rework" in history) for family, _, history in listed(families))
    assert len(sizes) == families, (letters, one_in, sorted(sizes.items()))


def main():
    for letters, one_in in [(100_000, 5), (100_000, 20), (1_000_000, 5)]:
        write_log(letters, one_in)
        for families in (6, 2):
            check_rework_is_apart(letters, one_in, families)

    for letters, families, before in SAMPLE_EDITS:
        run("sample", "--letters", letters, "--out", "log.csv")
        total = sum(edits for _, edits, _ in listed(families))
        assert total * 100 <= before * 101, (letters, families, total, before)


main()
