"""Makes up logs for the scripts to try."""
import datetime
import random

from model import WORK, plus

# Rows to add to an untidy log, for stripes that run off one end of the axis or both.
FORGOTTEN = """\
legal review,,2022-01-03,stuck
drafting,,2022-01-08,late
legal review,,2023-12-01,late
sent,,2023-12-09,late
drafting,,2021-06-01,both
legal review,,2022-09-01,both
"""


def untidy_log(seed, letters):
    """Its rows are shuffled, fall on any day from mid-November 2023, and often share a date."""
    rng, rows = random.Random(seed), []
    for number in range(letters):
        date = plus(datetime.date(2023, 11, 15), rng.randrange(60))
        steps = ["arrival"] * rng.randrange(2) + rng.choices(WORK, k=rng.randint(1, 5))
        for step in steps + ["sent"] * (rng.random() < 0.8):
            time = rng.choice(["", " 00:00", " 09:30", " 16:45"])
            rows.append(f"{step},a note,{date}{time},U-{number}\n")
            date = plus(date, rng.choice([0, 0, 1, 1, 2, 3, 8]))
    rng.shuffle(rows)
    return "step,note,date,letter\n" + "".join(rows)


def forgotten_rows(seed, letters):
    """Returns rows to add to an untidy log, for letters that took two steps long ago and no more."""
    rng, rows = random.Random(seed), []
    for number in range(letters):
        for step in rng.sample(WORK, 2):
            rows.append(f"{step},,{plus(datetime.date(2023, 1, 2), rng.randrange(300))},F-{number}\n")
    return "".join(rows)


def two_speed_log(seed, slow_days):
    """Most letters take a few days, and one in 25 takes up to `slow_days` in each of two steps."""
    rng, rows = random.Random(seed), []
    for number in range(100):
        date, is_slow = plus(datetime.date(2023, 1, 2), rng.randrange(30)), number % 25 == 0
        steps = rng.sample(["arrival", "legal review", "rework"], 2) if is_slow else ["drafting"]
        for step in sorted(steps, key=lambda step: step in WORK):
            rows.append(f"T-{number},{date},{step}\n")
            date = plus(date, rng.randint(slow_days // 2, slow_days) if is_slow else rng.randrange(4))
        rows.append(f"T-{number},{date},signature\nT-{number},{date},sent\n")
    return "letter,date,step\n" + "".join(rows)


def doubtful_log(seed):
    """Returns a few rows and a date to show, all within days of each other or of the longest gap."""
    rng, start = random.Random(seed), datetime.date(2014, 3, 4)
    dates = [plus(start, days) for days in (0, 1, 3650, 3651, 3652)]
    steps = rng.choices(["arrival", "sent", *WORK], k=rng.randint(2, 7))
    rows = [f"{rng.choice('aab')},{rng.choice(dates)},{step}\n" for step in steps]
    return "letter,date,step\n" + "".join(rows), rng.choice(dates)
