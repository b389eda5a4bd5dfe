#!/usr/bin/env python3
"""Paints sheets in Chromium, and checks that what solve_sheets.py reads in their source can be seen.

It takes the number of seeds to try for each grade.
"""
import sys

from browser import check_layout, in_browser, with_style
from sheets import Puzzle, having, letters, middle, parse, save

WHITE = "#ffffff"

# A line has to be darker than this, where white is 255.
LINES = {"grid line": 200, "border": 120}


def block_colors(puzzle, owners):
    """Samples each block by its lower right corner, clear of its letter and the mould's shade."""
    inset = puzzle.cell // 2 - 4
    return [((x + inset, y + inset), puzzle.colors.get(owners.get((x, y)), WHITE)) for x, y in puzzle.blocks]


def shared_sides(puzzle):
    """Yields the middle of each side that two blocks share, with those blocks."""
    for x, y in puzzle.blocks:
        for dx, dy in [(puzzle.cell, 0), (0, puzzle.cell)]:
            if (x + dx, y + dy) in puzzle.blocks:
                yield (x + dx // 2, y + dy // 2), (x, y), (x + dx, y + dy)


def expected_colors(sheet, answer):
    """Lists points on each of the two sheets, with the color that should show there."""
    puzzle = Puzzle(sheet)
    owners = letters(answer, "owner", puzzle.blocks)
    badges = [middle(group[0]) for group in having(sheet, "household")]
    on_sheet = block_colors(puzzle, puzzle.marks)
    on_sheet += [((x + 10, y + 10), color) for (x, y), color in zip(badges, puzzle.colors.values())]
    on_sheet += [(side, "grid line") for side, _, _ in shared_sides(puzzle)]
    on_answer = block_colors(puzzle, owners)
    on_answer += [((x, y + 9), WHITE) for x, y in puzzle.marks]  # inside a ring
    on_answer += [(side, "border") for side, a, b in shared_sides(puzzle) if owners[a] != owners[b]]
    return on_sheet, on_answer


def check_color(point, expected, seen):
    if expected in LINES:
        assert max(seen) < LINES[expected], f"no {expected} at {point}"
    else:
        # The faintest edge of the mould's shade reaches some of the points.
        wanted = bytes.fromhex(expected[1:])
        assert all(abs(a - b) <= 2 for a, b in zip(seen, wanted)), f"{seen} at {point}, not {expected}"


def check_sheets(grade, seeds, style=""):
    cases = []
    for seed in seeds:
        sources = save(seed, grade)
        names = [f"{grade} {seed} puzzle", f"{grade} {seed} answer"]
        cases += zip(names, sources, expected_colors(*parse(sources)))

    jobs = [{"source": with_style(source, style), "points": [at for at, _ in colors]} for _, source, colors in cases]
    for (name, _, colors), result in zip(cases, in_browser("measure", jobs), strict=True):
        print(name, style)
        check_layout(result["texts"])
        for text in result["texts"]:
            assert text["seen"] == text["drawn"] > 0, f"hidden or faint: {text}"
        for (point, expected), seen in zip(colors, result["colors"], strict=True):
            check_color(point, expected, seen)


# The largest seed has the longest heading.
for grade in ["easy", "medium", "hard"]:
    check_sheets(grade, [2**64 - 1, *range(1, int(sys.argv[1]) if sys.argv[1:] else 3)])

# A Linux machine that has no Times uses this font, which is over a quarter wider.
check_sheets("hard", [1], style='text { font-family: "DejaVu Serif" }')
