#!/usr/bin/env python3
"""Checks the built program's `list` and `backlog` against model.py."""
import model
import offices
import program


def check_listing(rows, letters):
    """Returns the families, in order."""
    assert sorted(row["letter"] for row in rows) == sorted(letters)
    families = program.families_in(rows)
    assert all(family.representative in family.members for family in families)

    wholes = [letters[family.representative].days for family in families]
    assert list(map(len, wholes)) == sorted(map(len, wholes))
    sent = [sum(not letters[name].is_open for name in family.members) for family in families]
    assert all(letters[family.representative].is_open != any(sent) for family in families)

    for row in rows:
        days, is_open, _ = letters[row["letter"]]
        assert row["history"] == model.in_words(letters[row["letter"]]), row
        ending = ("open", "") if is_open else ("sent", str(len(days)))
        assert (row["status"], row["days_to_send"]) == ending, row
        tables = [model.edits_to_beginnings(days, whole) for whole in wholes]
        if is_open and any(sent):
            ranks = [(min(counts), -size) for counts, size in zip(tables, sent)]
        else:
            ranks = [(counts[-1], 0) for counts in tables]
        assert int(row["edits"]) == min(ranks)[0], row
        assert int(row["family"]) == ranks.index(min(ranks)) + 1, row
    return families


def check_dissolved(rows, letters, found, min_size):
    """`found` are the families without --min-size. Returns those that are left."""
    families = check_listing(rows, letters)
    left = model.representatives_left(letters, [family.representative for family in found], min_size)
    assert [family.representative for family in families] == left
    assert len(families) == 1 or all(len(family.members) >= min_size for family in families)
    return families


def check_backlog(backlog, letters, families, outlooks):
    number_of = {name: at + 1 for at, family in enumerate(families) for name in family.members}
    expected = ["letter,family,age,stage,days_in_stage,limit,stuck,half_within,ninety_within"]
    by_name = sorted(outlooks.items())
    for name, own in sorted(by_name, key=lambda pair: (not pair[1].is_stuck, -pair[1].days_in_stage)):
        cells = [name, number_of[name], len(letters[name].days), own.stage, own.days_in_stage, own.limit]
        cells += ["yes" if own.is_stuck else "no", own.half_within, own.ninety_within]
        expected.append(",".join("" if cell is None else str(cell) for cell in cells))
    assert backlog.splitlines() == expected, (backlog, expected)


def check_office(office):
    letters, reading = office.letters, office.save()
    print("checking", len(letters), "letters:", *reading, *office.min_size_option())
    families = check_listing(program.listed(*reading), letters)
    sent = [letter for letter in letters.values() if not letter.is_open]
    histories = {tuple(letter.days) for letter in sent or letters.values()}
    assert len(families) == min(office.families, len(histories))

    if office.min_size:
        reading += office.min_size_option()
        families = check_dissolved(program.listed(*reading), letters, families, office.min_size)

    backlog = program.run("backlog", *reading, *office.limits_option())
    check_backlog(backlog, letters, families, office.outlooks)


def main():
    for office in offices.each():
        check_office(office)


main()
