#!/usr/bin/env python3
"""Checks that seeds still give the puzzles that they've always given.

People keep printed sheets, and ask for their answers later. If this fails, those answers are now
wrong, so undo the change, and don't update the digests. They leave out where things are on the page
and how they're drawn, which are free to change.
"""
import hashlib

from sheets import Puzzle, sheets

# The large seeds would show it if some of a seed's bits were lost.
LARGE_SEEDS = [999_999, 2**32, 2**63, 2**64 - 1]

# Easy puzzles are the quickest to set, so there are more of them.
PINNED = {
    "easy": (100, "8f0d3de8142ada41"),
    "medium": (30, "2d02d1c11f73340f"),
    "hard": (10, "14b0f5e1a90051fa"),
}


def describe(puzzle):
    left, bottom = min(x for x, _ in puzzle.blocks), max(y for _, y in puzzle.blocks)

    def column(x):
        return (x - left) // puzzle.cell

    def place(block):
        return (bottom - block[1]) // puzzle.cell, column(block[0])

    blocks = sorted(map(place, puzzle.blocks))
    marks = sorted((place(block), letter) for block, letter in puzzle.marks.items())
    households = [(entry, column(puzzle.spouts[letter])) for letter, entry in puzzle.roster.items()]
    return repr((puzzle.town, blocks, marks, households))


for grade, (count, expected) in PINNED.items():
    seeds = [*range(count), *LARGE_SEEDS]
    puzzles = [describe(Puzzle(sheets(seed, grade)[0])) for seed in seeds]
    assert len(set(puzzles)) == len(seeds), f"two {grade} seeds give the same puzzle"
    digest = hashlib.sha256("\n".join(puzzles).encode()).hexdigest()[:16]
    assert digest == expected, f"the {grade} puzzles have changed: their digest is {digest}"
