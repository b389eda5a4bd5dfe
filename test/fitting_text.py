#!/usr/bin/env python3
"""Checks that every line of a sheet fits in its place, whichever font the browser has for it."""
from browser import check_sheets_fit
from sheets import Puzzle, having, parse, save

# Between them these use every surname, and tell of every keepsake. Easy 22 has the longest line of a
# story, hard 96 the longest reason, and the largest seed the longest heading.
SEEDS = {
    "easy": [*range(1, 23), 57, 85, 104, 105],
    "medium": range(1, 10),
    "hard": [*range(1, 8), 23, 96, 2**64 - 1],
}

sources, surnames, memories = [], set(), set()
for grade, seeds in SEEDS.items():
    for seed in seeds:
        saved = save(seed, grade)
        sources += saved
        sheet, answer = parse(saved)
        surnames |= {entry[1] for entry in Puzzle(sheet).roster.values()}
        memories |= {line.text.split(", ", 1)[1][:-1] for line in having(answer, "story")[:2]}

assert len(memories) == 24, f"only {len(memories)} keepsakes are in a story"
assert len(surnames) == 60, f"only {len(surnames)} surnames are on a sheet"

check_sheets_fit(sources)
