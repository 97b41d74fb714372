"""The logs and options that tables.py and picture.py both try."""
import dataclasses
import datetime
import pathlib

import logs
import model
import program

STEPS = ["arrival", *model.WORK, "sent"]

# These are out of order, with a repeat and a Saturday.
HOLIDAYS = tuple(
    datetime.date.fromisoformat(date)
    for date in ["2024-01-01", "2023-12-25", "2023-12-26", "2023-11-23", "2023-12-25", "2023-12-30"]
)


@dataclasses.dataclass
class Office:
    log: str
    alignments: list  # It's charted with each of these,
    thinnings: list  # and each of these numbers of stripes.
    families: int
    holidays: tuple = HOLIDAYS
    as_of: datetime.date = None
    order: str = None
    limits: dict = dataclasses.field(default_factory=dict)
    min_size: int = None
    has_cut_stripes: bool = False

    def __post_init__(self):
        """Adds what the model makes of it."""
        self.order = self.order or ("oldest-first" if model.needs_order(self.log) else None)
        self.letters, self.date_shown = model.read_letters(self.log, self.holidays, self.as_of, self.order)
        self.outlooks = model.outlooks(self.letters, self.limits)

    def save(self):
        """Writes its files, and returns the arguments that read them, without those below."""
        pathlib.Path("log.csv").write_text(self.log)
        pathlib.Path("holidays").write_text("".join(f"{date}\n" for date in self.holidays))
        reading = ["log.csv", "--families", self.families]
        reading += ["--holidays", "holidays"] if self.holidays else []
        reading += ["--as-of", self.as_of] if self.as_of else []
        reading += ["--order", self.order] if self.order else []
        return reading

    def min_size_option(self):
        return ["--min-size", self.min_size] if self.min_size else []

    def limits_option(self):
        named = [f"{stage.replace(' ', '-')}={days}" for stage, days in self.limits.items()]
        return ["--limits", ",".join(named)] if named else []


def each():
    yield Office(program.run("sample"), ["arrival", "legal review", "sent"], [1000, 130, 1], 6, holidays=())

    # The office is shown on the log's last date, a Friday, a Sunday, a holiday, and after its end.
    for seed, as_of in enumerate([None, "2023-12-15", "2023-12-17", "2023-12-26", "2024-03-01"]):
        as_of = as_of and datetime.date.fromisoformat(as_of)
        yield Office(logs.untidy_log(seed, 150), STEPS, [1000, 20], 4, as_of=as_of)

    yield Office(logs.untidy_log(5, 150), STEPS, [1000, 20], 4, order="newest-first")

    # The office's own limits are below the usual ones, and above.
    limits = {"waiting": 1, "legal review": 2, "rework": 40}
    yield Office(logs.untidy_log(7, 150), STEPS, [1000, 20], 4, limits=limits)

    # Tiny logs have families of one.
    for letters in (1, 2, 5):
        yield Office(logs.untidy_log(letters, letters), STEPS, [1000, 1], 3)

    # Nothing has been sent, so open letters represent the families.
    rows = logs.untidy_log(6, 40).splitlines(keepends=True)
    unsent = "".join(row for row in rows if not row.startswith("sent,"))
    yield Office(unsent, STEPS, [1000, 5], 3)
    yield Office(unsent, STEPS, [1000, 5], 3, limits=dict.fromkeys(model.WORK, 20))

    # Some families are dissolved, or all but one, with sent letters and without.
    for min_size in (2, 6, 15, 1000):
        yield Office(logs.untidy_log(8, 100), ["arrival"], [1000, 20], 20, min_size=min_size)
        yield Office(unsent, ["arrival"], [1000], 12, min_size=min_size)

    # A few letters are far slower than the rest, with none in between.
    for seed, slow_days in enumerate([30, 60, 400]):
        yield Office(logs.two_speed_log(seed, slow_days), STEPS, [1000], 3, holidays=())

    # Stripes are cut off. With this many families the sent one is a representative, whole on its card.
    log = logs.untidy_log(9, 100) + logs.FORGOTTEN
    yield Office(log, ["arrival", "legal review", "sent"], [1000], 8, has_cut_stripes=True)

    # A tenth of the letters were forgotten, or most were.
    for forgotten in (5, 100):
        log = logs.untidy_log(10, 50) + logs.forgotten_rows(forgotten, forgotten)
        yield Office(log, STEPS, [1000, 20], 3)
