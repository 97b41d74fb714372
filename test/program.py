"""Runs the built program for the other scripts."""
import collections
import csv
import io
import os
import subprocess

Family = collections.namedtuple("Family", "representative members")


def run(*arguments):
    """Returns what it prints. It has to succeed."""
    return subprocess.check_output([os.environ["PROGRAM"], *map(str, arguments)], encoding="utf-8")


def attempt(*arguments):
    """Returns its exit code, and the bytes that it prints."""
    outcome = subprocess.run([os.environ["PROGRAM"], *map(str, arguments)], capture_output=True)
    return outcome.returncode, outcome.stdout


def listed(*arguments):
    """Returns the rows of `list`."""
    return list(csv.DictReader(io.StringIO(run("list", *arguments))))


def families_in(rows):
    """Returns the families in the rows of `list`, which have to be numbered in order from 1."""
    families = {}
    for row in rows:
        family = families.setdefault(int(row["family"]), Family(row["representative"], []))
        assert row["representative"] == family.representative
        family.members.append(row["letter"])
    assert list(families) == list(range(1, len(families) + 1))
    return list(families.values())
