"""A slow model of the program, which works out what it should print by walking through the dates.

It follows README.md and NOTES.md, and shares nothing with the program.
"""
import collections
import csv
import datetime
import io
import itertools
import math
from fractions import Fraction

WORK = ["drafting", "legal review", "signature", "rework"]
Row = collections.namedtuple("Row", "date time step line")
Letter = collections.namedtuple("Letter", "days is_open first_days")
Stay = collections.namedtuple("Stay", "stage start length")
Axis = collections.namedtuple("Axis", "first last")
Outlook = collections.namedtuple("Outlook", "stage days_in_stage limit is_stuck half_within ninety_within")


def plus(date, days):
    return date + datetime.timedelta(days=days)


def read_rows(log):
    """Returns each letter's rows, from the top."""
    rows = collections.defaultdict(list)
    for line, row in enumerate(csv.DictReader(io.StringIO(log)), 2):
        day, _, time = row["date"].partition(" ")
        date = datetime.date.fromisoformat(day)
        rows[row["letter"]].append(Row(date, time or "00:00", row["step"], line))
    return rows


def needs_order(log):
    letters = read_rows(log).values()
    moves = [(a.date, b.date) for own in letters for a, b in zip(own, own[1:])]
    return sum(b < a for a, b in moves) > sum(b > a for a, b in moves) and any(
        (a.date, a.time) == (b.date, b.time) and a.step != b.step and {a.step, b.step} <= set(WORK)
        for own in letters
        for a, b in itertools.combinations(own, 2)
    )


def is_refused(log, as_of, order):
    known = [[row for row in own if row.date <= as_of] for own in read_rows(log).values()]
    return (
        (not order and needs_order(log))
        or not any(known)
        or any(is_senseless(own, as_of) for own in known if own)
    )


def is_senseless(rows, as_of):
    def dates(*steps):
        return [row.date for row in rows if row.step in steps]

    end, began = min(dates("sent"), default=as_of), min(dates(*WORK), default=as_of)
    return (
        not dates("arrival", *WORK)
        or any(row.date > end for row in rows)
        or (end - min(row.date for row in rows)).days > 3650
        or any(date > began for date in dates("arrival"))
    )


def read_letters(log, holidays, as_of, order):
    """Returns the letters by name, and the date that they run to."""
    rows = read_rows(log)
    as_of = as_of or max(row.date for own in rows.values() for row in own)

    known = {name: [row for row in own if row.date <= as_of] for name, own in rows.items()}
    return {name: walk(own, holidays, as_of, order) for name, own in known.items() if own}, as_of


def walk(rows, holidays, as_of, order):
    down = -1 if order == "newest-first" else 1
    waiting = sorted(rows, key=lambda row: (row.date, row.step != "arrival", row.time, row.line * down))
    is_open = all(row.step != "sent" for row in rows)
    date, days, first_days = waiting[0].date, [], {"arrival": 0}
    while waiting or (is_open and date <= as_of):
        if date.weekday() < 5 and date not in holidays:
            while waiting and waiting[0].date <= date:
                step = waiting.pop(0).step
                if step != "sent":
                    stage = "waiting" if step == "arrival" else step
                    first_days.setdefault(step, len(days))
            days.append(stage)
        date = plus(date, 1)
    if not is_open:
        first_days["sent"] = len(days)
    return Letter(days, is_open, first_days)


def edits_to_beginnings(a, b):
    """Returns the edits from `a` to each beginning of `b`, from none of its days to all."""
    above = list(range(len(b) + 1))
    for row, stage in enumerate(a, 1):
        cells = [row]
        for column, other in enumerate(b):
            cells.append(min(above[column] + (stage != other), above[column + 1] + 1, cells[-1] + 1))
        above = cells
    return above


def representatives_left(letters, representatives, min_size):
    """Takes and returns names, in order. Every letter that counts is placed afresh each time."""
    counted = [letter for letter in letters.values() if not letter.is_open] or letters.values()
    left = list(representatives)
    edits = [{name: edits_to_beginnings(own.days, letters[name].days)[-1] for name in left} for own in counted]
    while len(left) > 1:
        sizes = collections.Counter(min(left, key=own.get) for own in edits)
        smallest = min(reversed(left), key=sizes.get)
        if sizes[smallest] >= min_size:
            break
        left.remove(smallest)
    return left


def within(figures, percent):
    """The fewest days that `percent` of the figures don't exceed, or None if there are under five."""
    if len(figures) < 5:
        return None
    for days in itertools.count():
        if 100 * sum(figure <= days for figure in figures) >= percent * len(figures):
            return days


def stays_of(letter):
    stays, start = [], 0
    for stage, run in itertools.groupby(letter.days):
        stays.append(Stay(stage, start, len(list(run))))
        start += stays[-1].length
    return stays


def outlooks(letters, own_limits):
    """Returns the open letters' outlooks by name."""
    sent = [(stay, own) for own in letters.values() if not own.is_open for stay in stays_of(own)]
    found = {}
    for name, letter in letters.items():
        if not letter.is_open:
            continue
        last = stays_of(letter)[-1]
        alike = [(stay, other) for stay, other in sent if stay.stage == last.stage]
        limit = own_limits.get(last.stage) or within([stay.length for stay, _ in alike], 90)
        as_long = [(stay, other) for stay, other in alike if stay.length >= last.length]
        counts = [len(other.days[stay.start + last.length :]) for stay, other in as_long]
        forecast = [within([count for count in counts if count], percent) for percent in (50, 90)]
        is_stuck = limit is not None and last.length > limit
        found[name] = Outlook(last.stage, last.length, limit, is_stuck, *forecast)
    return found


def in_words(letter, arrow=">"):
    return f" {arrow} ".join(f"{stay.stage} {stay.length}" for stay in stays_of(letter))


def place_on(day, letter):
    if day < len(letter.days):
        return letter.days[day]
    return "not yet known" if letter.is_open else "sent"


def start_of(letter, step):
    return -letter.first_days.get(step, len(letter.days))


def days_shown(letters, reach_of):
    """A stripe is cut if it reaches over 30 days, and over three times as far as 95% of them.

    Once any letter is sent, only sent ones count toward the 95%.
    """
    reaches = [reach_of(letter) for letter in letters]
    counting = [reach_of(letter) for letter in letters if not letter.is_open] or reaches
    usual = sorted(counting)[math.ceil(len(counting) * Fraction(95, 100)) - 1]
    whole = [reach for reach in reaches if reach <= 30 or reach <= 3 * usual]
    return max(whole) if len(whole) == len(reaches) else max(30, *whole)


def axis_of(letters, step):
    before = days_shown(letters.values(), lambda letter: -start_of(letter, step))
    after = days_shown(letters.values(), lambda letter: start_of(letter, step) + len(letter.days))
    return Axis(-before, after)


def kind_of(letter, is_stuck, step):
    """Sent letters come before open ones, those before stuck ones, and pale ones last."""
    return step not in letter.first_days, letter.is_open, is_stuck


def counted(count, one, many):
    return f"{count:,} {one if count == 1 else many}"


def completion_of(family, stuck):
    times = sorted(len(letter.days) for letter in family if not letter.is_open)
    still_open = f"{len(family) - len(times):,} still open" + (f", {stuck:,} stuck" if stuck else "")
    if not times:
        return f"None sent yet · {still_open}"
    half, most = (times[math.ceil(len(times) * percent / 100) - 1] for percent in (50, 90))
    within = f"half within {counted(half, 'day', 'days')}, 90% within {most}"
    return f"{len(times):,} sent: {within} · {still_open}"
