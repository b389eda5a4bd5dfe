#!/usr/bin/env python3
"""Solves the booklet's example from its first picture, and checks each of the others against that."""
from booklets import page_sources, pages
from program import run
from rules import beginnings, pour
from sheets import Puzzle, having, letters, middle, words

html = run("--booklet", "1,0,0", "--seed", 1)
assert page_sources(html)[1] == page_sources(run("--booklet", "0,2,0", "--seed", 99))[1]

page = pages(html)[2]
[setting] = having(page, "setting")
puzzle = Puzzle(setting)
blocks, gifts, marks = puzzle.blocks, puzzle.gifts, puzzle.marks
assert sum(size for _, size in gifts.values()) == len(blocks)
assert [entry[1:4] for entry in puzzle.roster.values()] == [
    ["Abbot", "a rude parrot’s birdcage", "7 blocks"],
    ["Birch", "a bricklayer’s first trowel", "3 blocks"],
    ["Crane", "a washday flatiron", "4 blocks"],
    ["Dove", "a grocer’s hopeful scales", "6 blocks"],
]

tried = dict(beginnings(blocks, gifts, marks))
assert sorted(tried) == ["", "C", "CA", "CAB", "CABD", "D"]

PANELS = {
    "Not A: a mark rules it out": ("", "A"),
    "Not D: nobody can follow it": ("", "D"),
    "C pours first": ("", "C"),
    "A pours second": ("C", "A"),
    "B pours third": ("CA", "B"),
    "D pours last": ("CAB", "D"),
}

for panel, (heading, (done, letter)) in zip(having(page, "panel"), PANELS.items(), strict=True):
    assert words(panel)[0] == heading
    assert [middle(rect) for rect in having(panel, "block")] == blocks
    assert {text.text: int(text.get("x")) for text in having(panel, "spout")} == puzzle.spouts

    # A dict keeps its order, so this lists the blocks as they fill.
    before, after = tried[done], pour(blocks, tried[done], letter, *gifts[letter])
    filled = list(after)[len(before):]
    numbers = {block: str(at + 1) for at, block in enumerate(filled) if block not in marks}
    assert letters(panel, "count", blocks) == numbers

    shaded = {middle(rect): rect.get("fill") for rect in having(panel, "iron") + having(panel, "poured")}
    assert shaded == {block: puzzle.colors[owner] for block, owner in after.items()}
    assert letters(panel, "owner", blocks) | letters(panel, "ringed", blocks) == before | marks
    rings = [(int(ring.get("cx")), int(ring.get("cy"))) for ring in panel.findall(".//{*}circle")]
    assert sorted(rings) == sorted(marks)
