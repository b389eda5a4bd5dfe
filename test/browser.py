"""Runs paint.js in Chromium for the scripts beside this file, and judges where text ends up."""
import html
import itertools
import json
import os
import re
import shutil
import subprocess
import sys
from pathlib import Path

# A printer can't reach the edge of the paper. This is 6 mm.
MARGIN = 24

# The first has the widths of Times. A browser may be left with any of the others.
FONTS = ["Liberation Serif", "DejaVu Serif", "DejaVu Serif Condensed", "DejaVu Sans", "Liberation Sans"]

# A sheet shrinks this much in a booklet, and so may its smallest text.
BOOKLET_SCALE = 0.95


def skip(reason):
    Path(os.environ["SKIP_FILE"]).write_text(reason)
    sys.exit()


def chromium(page, *flags, name="page.html"):
    """Opens this page as a file of this name, and returns what the browser prints."""
    browser = shutil.which("chromium") or shutil.which("chromium-browser") or shutil.which("google-chrome")
    if not browser:
        skip("Chromium isn't installed")

    # Chromium's sandbox won't start as root, and this page has only our own sheets.
    Path(name).write_text(page)
    flags = ["--headless", "--no-sandbox", "--disable-gpu", "--user-data-dir=profile", *flags]
    return subprocess.run([browser, *flags, name], capture_output=True, timeout=600, check=True).stdout


def in_browser(function, inputs):
    """Returns what this function of paint.js gives for each input."""
    script = Path(__file__).with_name("paint.js").read_text()
    data = json.dumps(inputs).replace("</", "<\\/")
    page = f"<!doctype html><body><script>{script}report({function}, {data})</script>"
    result = chromium(page, "--virtual-time-budget=600000", "--dump-dom").decode()
    return json.loads(html.unescape(re.search("<body>(.*)</body>", result, re.S)[1]))


def installed_fonts():
    fonts = [font for font, found in zip(FONTS, in_browser("isInstalled", FONTS)) if found]
    if not fonts:
        skip("none of the fonts is installed")
    return fonts


def check_layout(texts, scale=1):
    for text in texts:
        left, top, right, bottom = text["edges"]
        assert bottom - top >= 12 * scale, f"too small: {text}"
        assert MARGIN <= left and right <= 840 - MARGIN, f"off the page: {text}"
        assert MARGIN <= top and bottom <= 1188 - MARGIN, f"off the page: {text}"

    # A line's box has room above and below its letters, so two boxes may share a little.
    for a, b in itertools.combinations([text["edges"] for text in texts], 2):
        across, down = min(a[2], b[2]) - max(a[0], b[0]), min(a[3], b[3]) - max(a[1], b[1])
        assert across <= 0 or down <= 4, f"the texts at {a} and {b} overlap"


def with_style(source, style):
    return source.replace("</style>", f"{style}</style>")


def in_each_font(function, sources):
    """Yields what this function of paint.js gives for each source, in each font that's installed."""
    for font in installed_fonts():
        print(font)
        style = f'text {{ font-family: "{font}" }}'
        yield from in_browser(function, [with_style(source, style) for source in sources])


def check_sheets_fit(sources):
    for texts in in_each_font("layOut", sources):
        check_layout(texts)


def check_booklet_fits(source, page_count):
    for pages in in_each_font("layOutPages", [source]):
        assert len(pages) == page_count
        for texts in pages:
            check_layout(texts, BOOKLET_SCALE)
