#!/usr/bin/env python3
"""Checks which of 200 small, doubtful logs the built program refuses, against model.py."""
import itertools
import pathlib

import logs
import model
import program


def check_refusal(log, as_of, order):
    """The log is refused if the model says so, and otherwise every letter is listed in full."""
    pathlib.Path("log.csv").write_text(log)
    reading = ["log.csv", "--as-of", str(as_of), *(["--order", order] if order else [])]
    if model.is_refused(log, as_of, order):
        for command in ("list", "chart", "backlog"):
            assert program.attempt(command, *reading) == (1, b""), (log, reading)
        return

    letters, _ = model.read_letters(log, (), as_of, order)
    rows = program.listed(*reading)
    assert sorted((row["letter"], row["history"]) for row in rows) == sorted(
        (name, model.in_words(letter)) for name, letter in letters.items()
    ), (log, reading)


def main():
    for seed, order in itertools.product(range(200), [None, "oldest-first", "newest-first"]):
        check_refusal(*logs.doubtful_log(seed), order)


main()
