"""Has the built program save its sheets, and reads them for the scripts beside this file."""
import xml.etree.ElementTree as tree
from pathlib import Path

from program import run


def save(seed, grade, without=None):
    """Returns the SVG of the puzzle sheet and of its answer, as they were saved."""
    options = ["--seed", seed, "--grade", grade, *(["--without", without] if without else [])]
    return [Path("sheets", name).read_text() for name in run(*options, "--out", "sheets").split()]


def parse(sources):
    return [tree.fromstring(source) for source in sources]


def sheets(seed, grade):
    return parse(save(seed, grade))


def having(svg, name):
    return [node for node in svg.iter() if name in node.get("class", "").split()]


def words(group):
    return [node.text for node in group.iter() if node.tag.endswith("}text")]


def middle(rect):
    half = int(rect.get("width")) // 2
    return int(rect.get("x")) + half, int(rect.get("y")) + half


def letters(svg, name, squares):
    """Maps the middle of each square to the letter of this class that's written in it."""
    found = {}
    for text in having(svg, name):
        x, y = int(text.get("x")), int(text.get("y"))
        # A letter stands a little below the middle of its square.
        [square] = [square for square in squares if square[0] == x and 0 < y - square[1] < 10]
        assert square not in found
        found[square] = text.text
    return found


class Puzzle:
    """What a solver learns from a puzzle sheet. A block is named by its middle."""

    def __init__(self, svg):
        self.blocks = [middle(rect) for rect in having(svg, "block")]
        [self.cell] = {int(rect.get("width")) for rect in having(svg, "block")}
        self.marks = letters(svg, "mark", self.blocks)
        self.spouts = {text.text: int(text.get("x")) for text in having(svg, "spout")}
        # Each entry has a letter, a surname, a keepsake, its size and a pencil.
        self.roster = {entry[0]: entry for entry in map(words, having(svg, "household"))}
        self.gifts = {
            letter: (self.spouts[letter], int(entry[3].removesuffix(" blocks")))
            for letter, entry in self.roster.items()
        }
        self.colors = {words(group)[0]: group[0].get("fill") for group in having(svg, "household")}
        self.town = words(svg)[1].removeprefix("The bell of ").split(" · ")[0]
