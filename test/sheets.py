"""Has the built program save its sheets, and reads them for the scripts beside this file."""
import os
import subprocess
import xml.etree.ElementTree as tree


def save(seed, grade):
    """Returns the paths of the puzzle sheet and its answer."""
    command = [os.environ["PROGRAM"], "--seed", str(seed), "--grade", grade, "--out", "sheets"]
    return [f"sheets/{name}" for name in subprocess.check_output(command, text=True).split()]


def sheets(seed, grade):
    return [tree.parse(path).getroot() for path in save(seed, grade)]


def having(svg, name):
    return [node for node in svg.iter() if name in node.get("class", "").split()]


def words(group):
    return [node.text for node in group.iter() if node.tag.endswith("}text")]


def middle(rect):
    half = int(rect.get("width")) // 2
    return int(rect.get("x")) + half, int(rect.get("y")) + half


def letters(svg, name, squares):
    """Maps the middle of each square to the letter of this class that's written in it."""
    found = {}
    for text in having(svg, name):
        x, y = int(text.get("x")), int(text.get("y"))
        # A letter stands a little below the middle of its square.
        [square] = [square for square in squares if square[0] == x and 0 < y - square[1] < 10]
        assert square not in found
        found[square] = text.text
    return found


class Puzzle:
    """What a solver learns from a puzzle sheet. A block is named by its middle."""

    def __init__(self, svg):
        self.blocks = [middle(rect) for rect in having(svg, "block")]
        [self.cell] = {int(rect.get("width")) for rect in having(svg, "block")}
        self.marks = letters(svg, "mark", self.blocks)
        self.spouts = {text.text: int(text.get("x")) for text in having(svg, "spout")}
        # Each entry has a letter, a surname, a keepsake, its size and a pencil.
        self.roster = {entry[0]: entry for entry in map(words, having(svg, "household"))}
        self.gifts = {
            letter: (self.spouts[letter], int(entry[3].removesuffix(" blocks")))
            for letter, entry in self.roster.items()
        }
        self.colors = {words(group)[0]: group[0].get("fill") for group in having(svg, "household")}
        self.town = words(svg)[1].removeprefix("The bell of ").split(" · ")[0]
