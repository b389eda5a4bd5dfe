#!/usr/bin/env python3
"""Follows each puzzle of a booklet to its hints and answer, and compares them with single sheets.

solve_sheets.py checks that a single sheet's answer is right.
"""
import os
import re
import xml.etree.ElementTree as tree
from pathlib import Path

from booklets import pages
from program import run
from sheets import having, sheets, words

GRADES = ["easy", "medium", "hard"]

HEADINGS = {
    "First hints": "Who pours first",
    "Second hints": "The first half of the order, from left to right",
}


def drawn(parent):
    """Everything in a sheet but its document's title, styles, filters and white background."""
    nodes = [node for node in parent if not node.tag.endswith(("}title", "}style", "}defs"))]
    return [tree.tostring(node).strip() for node in nodes if node.get("height") != "1188"]


def check_sheet(page, alone):
    [sheet] = having(page, "sheet")
    assert drawn(sheet) == drawn(alone)


def check_document(html):
    """It has no scripts, and needs nothing but itself."""
    tags = set(re.findall(r"<(\w+)", html))
    assert not tags & {"script", "link", "img", "image", "iframe", "object", "use"}
    assert not re.search(r"href|src=|@import| on\w+=", html)
    ids = re.findall(r' id="(\w+)"', html)
    assert len(ids) == len(set(ids))
    assert set(re.findall(r"url\((.*?)\)", html)) <= {f"#{name}" for name in ids}


def check_dividers(book, kinds):
    """Each has a blank page before it only if it needs one. Returns their page numbers."""
    dividers = {kind: min(at for at in kinds if kinds[at] == kind) - 1 for kind in [*HEADINGS, "Answers"]}
    assert list(dividers.values()) == sorted(dividers.values())
    for title, at in dividers.items():
        assert at % 2 == 1 and words(book[at]) == [title, str(at)] and len(book[at]) == 2
    for at in book.keys() - kinds.keys() - {1, 2, *dividers.values()}:
        assert len(book[at]) == 0 and at + 1 in dividers.values()
    return dividers


def check_cover(cover, counts, first, dividers):
    expected, at = [["How to play", "2"]], 0
    for grade, count in zip(GRADES, counts):
        if count == 1:
            expected.append([f"1 {grade} puzzle", f"No. {first + at}", str(3 + at)])
        elif count > 1:
            expected.append([f"{count} {grade} puzzles", f"Nos. {first + at} to {first + at + count - 1}", str(3 + at)])
        at += count
    expected += [[title, str(page)] for title, page in dividers.items()]
    assert [words(entry) for entry in having(cover, "entry")] == expected
    assert words(cover)[-1] == "--booklet {},{},{} --seed {}".format(*counts, first)
    assert not having(cover, "folio")


def check(counts, first):
    name, *index = run("--booklet", ",".join(map(str, counts)), "--seed", first, "--out", "books").splitlines()
    assert name == "booklet-{}-{}-{}-{}.html".format(*counts, first) and os.listdir("books") == [name]
    html = Path("books", name).read_text()
    Path("books", name).unlink()
    check_document(html)

    book, kinds, hints = pages(html), {}, {}
    grades = [grade for grade, count in zip(GRADES, counts) for _ in range(count)]
    for at, (grade, line) in enumerate(zip(grades, index, strict=True)):
        seed, page = first + at, 3 + at
        sheet, answer = sheets(seed, grade)
        places = [int(number) for number in re.findall(r"\d+", words(book[page])[-2])]
        assert line == "{} {}: page {}, hints {} and {}, answer {}".format(grade, seed, page, *places)
        directions = "Hints on pages {} and {} · Answer on page {}".format(*places)
        assert words(book[page]) == [*words(sheet), directions, str(page)]
        assert words(book[places[2]]) == [*words(answer), str(places[2])]
        check_sheet(book[page], sheet)
        check_sheet(book[places[2]], answer)

        order = [words(turn)[1:3] for turn in having(answer, "turn")]
        for place, told in zip(places, [order[:1], order[:len(order) // 2]]):
            hints.setdefault(place, []).append([grade, f"No. {seed}", *sum(told, [])])
        for place, kind in zip([page, *places], ["Puzzles", *HEADINGS, "Answers"]):
            assert kinds.setdefault(place, kind) == kind

    # A page of hints has these words and no others.
    for place, rows in hints.items():
        assert len(rows) == 20 or place + 1 not in hints
        assert [words(row) for row in having(book[place], "hint")] == rows
        assert words(book[place]) == [kinds[place], HEADINGS[kinds[place]], *sum(rows, []), str(place)]

    # Each page backs onto one of its neighbors, and faces the other.
    assert all(kinds.get(place + 1, kind) == kind for place, kind in kinds.items())
    check_cover(book[1], counts, first, check_dividers(book, kinds))
    assert words(book[2])[-1] == "2"
    return index


check((2, 1, 1), 7)
check((0, 0, 1), 2**64 - 1)

assert check((20, 1, 0), 0) == [
    *(f"easy {at}: page {3 + at}, hints 26 and 30, answer {34 + at}" for at in range(20)),
    "medium 20: page 23, hints 27 and 31, answer 54",
]

# This is as large as a booklet gets.
assert check((50, 10, 0), 100) == [
    f"{'easy' if at < 50 else 'medium'} {100 + at}: page {3 + at}, "
    f"hints {64 + at // 20} and {68 + at // 20}, answer {72 + at}"
    for at in range(60)
]
