#!/usr/bin/env python3
"""Checks that pages look just the same when Chromium forces dark colors."""
from pathlib import Path

from booklets import page_sources
from browser import chromium
from program import run

DARK = "--blink-settings=forceDarkModeEnabled=true,preferredColorScheme=0"

# This many pixels hold an A4 page and the gaps around it.
WIDTH, HEIGHT = 860, 1160


def screenshot(source, *flags):
    """Returns a PNG of the whole document, in a window that's tall enough for every page."""
    name = "page.svg" if source.startswith("<svg") else "page.html"
    height = HEIGHT * max(len(page_sources(source)), 1)
    Path("page.png").unlink(missing_ok=True)
    chromium(source, f"--window-size={WIDTH},{height}", "--hide-scrollbars", "--screenshot=page.png", *flags, name=name)
    return Path("page.png").read_bytes()


def keeps_colors(source):
    return screenshot(source, DARK) == screenshot(source)


assert not keeps_colors("<!doctype html><p>An ordinary page"), "these settings no longer force dark colors"

# Between them, these have every kind of page and sheet, and every pencil.
DOCUMENTS = [
    "--booklet 1,0,0 --seed 2",
    "--booklet 0,1,1 --seed 1 --without anvil",
    *(f"--seed 2 --grade {grade} {answer}" for grade in ["easy", "medium", "hard"] for answer in ["", "--answer"]),
]

changed = [options for options in DOCUMENTS if not keeps_colors(run(*options.split()))]
assert not changed, f"{len(changed)} of {len(DOCUMENTS)} change color: {changed}"
