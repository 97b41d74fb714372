"""For picture.py: makes up untidy logs, and works out their histories by walking through the dates.

The model follows README.md and NOTES.md, and shares nothing with the program.
"""
import collections
import csv
import datetime
import io
import itertools
import random

WORK = ["drafting", "legal review", "signature", "rework"]
Row = collections.namedtuple("Row", "date time step line")
Letter = collections.namedtuple("Letter", "days is_open first_days")
Stay = collections.namedtuple("Stay", "stage start length")
Outlook = collections.namedtuple("Outlook", "stage days_in_stage limit is_stuck half_within ninety_within")


def plus(date, days):
    return date + datetime.timedelta(days=days)


def read_rows(log):
    """Returns each letter's rows, from the top."""
    rows = collections.defaultdict(list)
    for line, row in enumerate(csv.DictReader(io.StringIO(log)), 2):
        day, _, time = row["date"].partition(" ")
        date = datetime.date.fromisoformat(day)
        rows[row["letter"]].append(Row(date, time or "00:00", row["step"], line))
    return rows


def needs_order(log):
    letters = read_rows(log).values()
    moves = [(a.date, b.date) for own in letters for a, b in zip(own, own[1:])]
    return sum(b < a for a, b in moves) > sum(b > a for a, b in moves) and any(
        (a.date, a.time) == (b.date, b.time) and a.step != b.step and {a.step, b.step} <= set(WORK)
        for own in letters
        for a, b in itertools.combinations(own, 2)
    )


def is_refused(log, as_of, order):
    known = [[row for row in own if row.date <= as_of] for own in read_rows(log).values()]
    return (
        (not order and needs_order(log))
        or not any(known)
        or any(is_senseless(own, as_of) for own in known if own)
    )


def is_senseless(rows, as_of):
    def dates(*steps):
        return [row.date for row in rows if row.step in steps]

    end, began = min(dates("sent"), default=as_of), min(dates(*WORK), default=as_of)
    return (
        not dates("arrival", *WORK)
        or any(row.date > end for row in rows)
        or (end - min(row.date for row in rows)).days > 3650
        or any(date > began for date in dates("arrival"))
    )


def read_letters(log, holidays, as_of, order):
    """Returns the letters by name, and the date that they run to."""
    rows = read_rows(log)
    as_of = as_of or max(row.date for own in rows.values() for row in own)

    known = {name: [row for row in own if row.date <= as_of] for name, own in rows.items()}
    return {name: walk(own, holidays, as_of, order) for name, own in known.items() if own}, as_of


def walk(rows, holidays, as_of, order):
    down = -1 if order == "newest-first" else 1
    waiting = sorted(rows, key=lambda row: (row.date, row.step != "arrival", row.time, row.line * down))
    is_open = all(row.step != "sent" for row in rows)
    date, days, first_days = waiting[0].date, [], {"arrival": 0}
    while waiting or (is_open and date <= as_of):
        if date.weekday() < 5 and date not in holidays:
            while waiting and waiting[0].date <= date:
                step = waiting.pop(0).step
                if step != "sent":
                    stage = step
                    first_days.setdefault(step, len(days))
            days.append(stage)
        date = plus(date, 1)
    if not is_open:
        first_days["sent"] = len(days)
    return Letter(days, is_open, first_days)


def edits_to_beginnings(a, b):
    """Returns the edits from `a` to each beginning of `b`, from none of its days to all."""
    above = list(range(len(b) + 1))
    for row, stage in enumerate(a, 1):
        cells = [row]
        for column, other in enumerate(b):
            cells.append(min(above[column] + (stage != other), above[column + 1] + 1, cells[-1] + 1))
        above = cells
    return above


def representatives_left(letters, representatives, min_size):
    """Takes and returns names, in order. Every letter that counts is placed afresh each time."""
    counted = [letter for letter in letters.values() if not letter.is_open] or letters.values()
    left = list(representatives)
    edits = [{name: edits_to_beginnings(own.days, letters[name].days)[-1] for name in left} for own in counted]
    while len(left) > 1:
        sizes = collections.Counter(min(left, key=own.get) for own in edits)
        smallest = min(reversed(left), key=sizes.get)
        if sizes[smallest] >= min_size:
            break
        left.remove(smallest)
    return left


def within(figures, percent):
    """The fewest days that `percent` of the figures don't exceed, or None if there are under five."""
    if len(figures) < 5:
        return None
    for days in itertools.count():
        if 100 * sum(figure <= days for figure in figures) >= percent * len(figures):
            return days


def stays_of(letter):
    stays, start = [], 0
    for stage, run in itertools.groupby(letter.days):
        stays.append(Stay("waiting" if stage == "arrival" else stage, start, len(list(run))))
        start += stays[-1].length
    return stays


def outlooks(letters, own_limits):
    """Returns the open letters' outlooks by name."""
    sent = [(stay, own) for own in letters.values() if not own.is_open for stay in stays_of(own)]
    found = {}
    for name, letter in letters.items():
        if not letter.is_open:
            continue
        last = stays_of(letter)[-1]
        alike = [(stay, other) for stay, other in sent if stay.stage == last.stage]
        limit = own_limits.get(last.stage) or within([stay.length for stay, _ in alike], 90)
        as_long = [(stay, other) for stay, other in alike if stay.length >= last.length]
        counts = [len(other.days[stay.start + last.length :]) for stay, other in as_long]
        forecast = [within([count for count in counts if count], percent) for percent in (50, 90)]
        is_stuck = limit is not None and last.length > limit
        found[name] = Outlook(last.stage, last.length, limit, is_stuck, *forecast)
    return found


def untidy_log(seed, letters):
    """Its rows are shuffled, fall on any day from mid-November 2023, and often share a date."""
    rng, rows = random.Random(seed), []
    for number in range(letters):
        date = plus(datetime.date(2023, 11, 15), rng.randrange(60))
        steps = ["arrival"] * rng.randrange(2) + rng.choices(WORK, k=rng.randint(1, 5))
        for step in steps + ["sent"] * (rng.random() < 0.8):
            time = rng.choice(["", " 00:00", " 09:30", " 16:45"])
            rows.append(f"{step},a note,{date}{time},U-{number}\n")
            date = plus(date, rng.choice([0, 0, 1, 1, 2, 3, 8]))
    rng.shuffle(rows)
    return "step,note,date,letter\n" + "".join(rows)


def forgotten_rows(seed, letters):
    """Returns rows to add to an untidy log, for letters that took two steps long ago and no more."""
    rng, rows = random.Random(seed), []
    for number in range(letters):
        for step in rng.sample(WORK, 2):
            rows.append(f"{step},,{plus(datetime.date(2023, 1, 2), rng.randrange(300))},F-{number}\n")
    return "".join(rows)


def two_speed_log(seed, slow_days):
    """Most letters take a few days, and one in 25 takes up to `slow_days` in each of two steps."""
    rng, rows = random.Random(seed), []
    for number in range(100):
        date, is_slow = plus(datetime.date(2023, 1, 2), rng.randrange(30)), number % 25 == 0
        steps = rng.sample(["arrival", "legal review", "rework"], 2) if is_slow else ["drafting"]
        for step in sorted(steps, key=lambda step: step in WORK):
            rows.append(f"T-{number},{date},{step}\n")
            date = plus(date, rng.randint(slow_days // 2, slow_days) if is_slow else rng.randrange(4))
        rows.append(f"T-{number},{date},signature\nT-{number},{date},sent\n")
    return "letter,date,step\n" + "".join(rows)


def doubtful_log(seed):
    """Returns a few rows and a date to show, all within days of each other or of the longest gap."""
    rng, start = random.Random(seed), datetime.date(2014, 3, 4)
    dates = [plus(start, days) for days in (0, 1, 3650, 3651, 3652)]
    steps = rng.choices(["arrival", "sent", *WORK], k=rng.randint(2, 7))
    rows = [f"{rng.choice('aab')},{rng.choice(dates)},{step}\n" for step in steps]
    return "letter,date,step\n" + "".join(rows), rng.choice(dates)


# Rows to add to such a log, for stripes that run off one end of the axis or both.
FORGOTTEN = """\
legal review,,2022-01-03,stuck
drafting,,2022-01-08,late
legal review,,2023-12-01,late
sent,,2023-12-09,late
drafting,,2021-06-01,both
legal review,,2022-09-01,both
"""
