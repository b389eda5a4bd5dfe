#!/usr/bin/env python3
"""Prints a booklet to PDF in Chromium, and checks that each page takes one side and its text fits.

It takes the booklet's counts.
"""
import re
import sys
import zlib
from pathlib import Path

from booklets import pages
from browser import check_booklet_fits, chromium
from program import run
from sheets import words

# Each paper's size in points.
PAPERS = {"A4": (595, 842), "Letter": (612, 792)}


def printed_sides(html, style, flags):
    """Returns the size of each side of paper, and how many pieces of text are on it."""
    chromium(html.replace("</head>", f"<style>{style}</style></head>"), "--print-to-pdf=booklet.pdf", *flags)
    pdf = Path("booklet.pdf").read_bytes()
    sides = []
    for width, height, contents in re.findall(rb"/Type /Page\n.*?/MediaBox \[0 0 (\S+) (\S+)\].*?/Contents (\d+)", pdf, re.S):
        header, drawing = re.search(rb"\n%s 0 obj(.*?)stream\n(.*?)endstream" % contents, pdf, re.S).groups()
        if b"FlateDecode" in header:
            drawing = zlib.decompress(drawing)
        sides.append(((round(float(width)), round(float(height))), drawing.count(b"BT\n")))
    return sides


def check_printing(counts):
    html = run("--booklet", counts, "--seed", 7)
    texts = [len(words(page)) for page in pages(html).values()]

    # Someone may choose margins in the dialog. The browser would put text of its own in those.
    for paper, margin in [("A4", ""), ("Letter", ""), ("Letter", "margin: .5in")]:
        print(paper, margin)
        sides = printed_sides(html, f"@page {{ size: {paper}; {margin} }}", ["--no-pdf-header-footer"] if margin else [])
        assert sides == [(PAPERS[paper], count) for count in texts], (sides, texts)


def check_text():
    # The largest seeds have the longest lines, and twenty puzzles fill a page of hints.
    check_booklet_fits(run("--booklet", "6,10,4", "--seed", 2**64 - 20), page_count=47)


check_printing(sys.argv[1] if sys.argv[1:] else "1,1,1")
check_text()
