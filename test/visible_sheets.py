#!/usr/bin/env python3
"""Paints sheets in Chromium, and checks that what solve_sheets.py reads in their source can be seen.

It takes the number of seeds to try for each grade.
"""
import html
import itertools
import json
import os
import re
import shutil
import subprocess
import sys
import xml.etree.ElementTree as tree
from pathlib import Path

from sheets import Puzzle, having, letters, middle, save

WHITE = "#ffffff"

# A line has to be darker than this, where white is 255.
LINES = {"grid line": 200, "border": 120}

# A printer can't reach the edge of the paper. This is 6 mm.
MARGIN = 24


def measure(browser, sheets):
    """Runs paint.js on these sheets, and returns what it measured on each."""
    script = Path(__file__).with_name("paint.js").read_text()
    data = json.dumps(sheets).replace("</", "<\\/")
    Path("page.html").write_text(f"<!doctype html><body><script>{script}report({data})</script>")

    # Chromium's sandbox won't start as root, and this page has only our own sheets.
    flags = ["--headless", "--no-sandbox", "--disable-gpu", "--user-data-dir=profile"]
    flags += ["--virtual-time-budget=600000", "--dump-dom"]
    page = subprocess.run([browser, *flags, "page.html"], capture_output=True, timeout=600, check=True)
    return json.loads(html.unescape(re.search("<body>(.*)</body>", page.stdout.decode(), re.S)[1]))


def block_colors(puzzle, owners):
    """Samples each block by its lower right corner, clear of its letter and the mould's shade."""
    inset = puzzle.cell // 2 - 4
    return [((x + inset, y + inset), puzzle.colors.get(owners.get((x, y)), WHITE)) for x, y in puzzle.blocks]


def shared_sides(puzzle):
    """Yields the middle of each side that two blocks share, with those blocks."""
    for x, y in puzzle.blocks:
        for dx, dy in [(puzzle.cell, 0), (0, puzzle.cell)]:
            if (x + dx, y + dy) in puzzle.blocks:
                yield (x + dx // 2, y + dy // 2), (x, y), (x + dx, y + dy)


def expected_colors(sheet, answer):
    """Lists points on each of the two sheets, with the color that should show there."""
    puzzle = Puzzle(sheet)
    owners = letters(answer, "owner", puzzle.blocks)
    badges = [middle(group[0]) for group in having(sheet, "household")]
    on_sheet = block_colors(puzzle, puzzle.marks)
    on_sheet += [((x + 10, y + 10), color) for (x, y), color in zip(badges, puzzle.colors.values())]
    on_sheet += [(side, "grid line") for side, _, _ in shared_sides(puzzle)]
    on_answer = block_colors(puzzle, owners)
    on_answer += [((x, y + 9), WHITE) for x, y in puzzle.marks]  # inside a ring
    on_answer += [(side, "border") for side, a, b in shared_sides(puzzle) if owners[a] != owners[b]]
    return on_sheet, on_answer


def check_color(point, expected, seen):
    if expected in LINES:
        assert max(seen) < LINES[expected], f"no {expected} at {point}"
    else:
        # The faintest edge of the mould's shade reaches some of the points.
        wanted = bytes.fromhex(expected[1:])
        assert all(abs(a - b) <= 2 for a, b in zip(seen, wanted)), f"{seen} at {point}, not {expected}"


def check_texts(texts):
    for text in texts:
        left, top, right, bottom = text["edges"]
        assert text["seen"] == text["drawn"] > 0, f"hidden or faint: {text}"
        assert bottom - top >= 12, f"too small: {text}"
        assert MARGIN <= left and right <= 840 - MARGIN, f"off the page: {text}"
        assert MARGIN <= top and bottom <= 1188 - MARGIN, f"off the page: {text}"

    # A line's box has room above and below its letters, so two boxes may share a little.
    for a, b in itertools.combinations([text["edges"] for text in texts], 2):
        across, down = min(a[2], b[2]) - max(a[0], b[0]), min(a[3], b[3]) - max(a[1], b[1])
        assert across <= 0 or down <= 4, f"the texts at {a} and {b} overlap"


def check_sheets(browser, grade, seeds, style=""):
    cases = []
    for seed in seeds:
        paths = save(seed, grade)
        cases += zip(paths, expected_colors(*(tree.parse(path).getroot() for path in paths)))

    sources = [Path(path).read_text().replace("</style>", f"{style}</style>") for path, _ in cases]
    jobs = [{"source": source, "points": [at for at, _ in colors]} for source, (_, colors) in zip(sources, cases)]
    for (path, colors), result in zip(cases, measure(browser, jobs), strict=True):
        print(path, style)
        check_texts(result["texts"])
        for (point, expected), seen in zip(colors, result["colors"], strict=True):
            check_color(point, expected, seen)


browser = shutil.which("chromium") or shutil.which("chromium-browser") or shutil.which("google-chrome")
if not browser:
    Path(os.environ["SKIP_FILE"]).write_text("Chromium isn't installed")
    sys.exit()

# The largest seed has the longest heading.
for grade in ["easy", "medium", "hard"]:
    check_sheets(browser, grade, [2**64 - 1, *range(1, int(sys.argv[1]) if sys.argv[1:] else 3)])

# A Linux machine that has no Times uses this font, which is over a quarter wider.
check_sheets(browser, "hard", [1], style='text { font-family: "DejaVu Serif" }')
