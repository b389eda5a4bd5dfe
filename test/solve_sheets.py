#!/usr/bin/env python3
"""Solves printed puzzles from nothing but the picture, and compares each with its answer sheet.

It takes the number of seeds to try for each grade.
"""
import re
import sys

from rules import beginnings
from sheets import Puzzle, having, letters, middle, sheets, words

TITLE = "Whose Iron Went Where"

# rules.py does what these words say. If their meaning changes, so must that.
RULES = (
    "The households pour one at a time, each its whole gift. Iron fills the lowest empty blocks, "
    "nearest its own spout first, going left when it’s a tie. It runs freely past iron that is "
    "already there. A lettered block shows whose iron settled in it. Only one order fits: work out "
    "who poured when, and shade in each gift as you go. "
    "Start at the bottom. A gift must cover all its own letters and nobody else’s."
)

# A sheet's advice, by how many pours its hardest step turns out to need.
ADVICE = {
    1: "Only one will fit each time.",
    2: "If several fit, think two pours ahead.",
    3: "If several fit, think up to three pours ahead.",
}

# Each grade's foresight, households and most marks, as README.md gives them.
GRADES = {"easy": (1, 6, 4), "medium": (2, 8, 5), "hard": (3, 10, 6)}

PENCILS = {
    "#ee8f88": "red", "#b4def2": "light blue", "#f8e484": "yellow", "#c2a3dc": "purple",
    "#c6e49c": "light green", "#f9bc7a": "orange", "#8ba6e0": "dark blue", "#f9cbe0": "pink",
    "#7dbd9c": "dark green", "#c4a184": "brown",
}


def check_reason(reason, done, order, tried):
    """Checks what the answer sheet says of the wrong turns that could follow the pours `done`.

    Returns how many pours it takes to rule them out.
    """
    wrong = [trail[len(done):] for trail in tried if trail.startswith(done) and trail != done]
    wrong = [trail for trail in wrong if trail[0] != order[len(done)]]
    rivals = sorted({trail[0] for trail in wrong})
    assert len(rivals) <= 3
    if not rivals:
        is_last = len(done) + 1 == len(order)
        assert reason == (
            "The last gift fills the mould." if is_last else "No other gift fits the marks here."
        )
        return 1

    longest = max(map(len, wrong))
    who = ["Gift {} also fits", "Gifts {} and {} also fit", "Gifts {}, {} and {} also fit"][len(rivals) - 1]
    dead_end = {1: "then nobody can follow", 2: "at most one more can follow"}[longest]
    assert reason == f"{who.format(*rivals)}, but {dead_end}."
    return longest + 1


def check_spouts(svg, puzzle):
    """Each household's letter is over its column, and again under the mouth, by an arrow."""
    rows = [y for _, y in puzzle.blocks]
    top, mouth = min(rows) - puzzle.cell // 2, max(rows) + puzzle.cell // 2
    spouts = list(puzzle.spouts.items())
    assert list(puzzle.spouts.values()) == sorted(set(puzzle.spouts.values()))
    assert set(puzzle.spouts.values()) <= {x for x, _ in puzzle.blocks}

    labels = [(node.text, int(node.get("x")), int(node.get("y"))) for node in svg.findall("{*}text")]
    labels = [label for label in labels if label[0] in puzzle.spouts]
    assert [(letter, x) for letter, x, y in labels if y < top] == spouts
    assert [(letter, x) for letter, x, y in labels if y > mouth] == spouts

    paths = [(node.get("d"), node.get("fill")) for node in svg.findall("{*}path")]
    for letter, x in spouts:
        roof = min(y for column, y in puzzle.blocks if column == x) - puzzle.cell // 2
        assert any(re.match(rf"M{x - 3} \d+ h6 V{roof} ", path) for path, _ in paths), "no channel"
        assert any(path.startswith(f"M{x} {mouth + 12} ") for path, _ in paths), "no arrow"
        funnels = [fill for path, fill in paths if re.match(rf"M{x - 15} \d+ h30 ", path)]
        assert funnels == [puzzle.colors[letter]]


def check_roster(puzzle, households):
    assert "".join(puzzle.roster) == "".join(puzzle.spouts) == "ABCDEFGHIJ"[:households]
    assert len(set(puzzle.colors.values())) == households
    for letter, (_, surname, _, _, pencil) in puzzle.roster.items():
        assert surname[0] == letter and pencil == PENCILS[puzzle.colors[letter]]


def check_marks(svg, puzzle):
    """Each mark has its household's color, and is painted over the blocks and under its letter."""
    marked = sorted((middle(rect), rect.get("fill")) for rect in having(svg, "marked"))
    assert marked == sorted((block, puzzle.colors[letter]) for block, letter in puzzle.marks.items())
    layers = [node.get("class", "").split(" ")[0] for node in svg.iter()]
    layers = [layer for layer in layers if layer in ("block", "marked", "mark", "iron")]
    assert layers == ["block"] * len(puzzle.blocks) + ["marked", "mark"] * len(puzzle.marks)
    assert {rect.get("fill") for rect in having(svg, "block")} == {"#fff"}


def check_wording(svg, puzzle, seed, grade, foresight):
    """The puzzle sheet has these words and no others, so none of them gives anything away."""
    expected = [TITLE, f"The bell of {puzzle.town} · No. {seed} · {grade}"]
    expected += [letter for letter in puzzle.spouts for _ in ("above", "below")]
    expected += [*puzzle.marks.values(), RULES, ADVICE[foresight]]
    expected += [word for entry in puzzle.roster.values() for word in entry]
    expected += ["The order of pouring", *(str(turn + 1) for turn in range(len(puzzle.gifts)))]
    assert " ".join(words(svg)) == " ".join(expected)
    assert svg.find("{*}title").text == f"{TITLE}, No. {seed}"


def check_shading(answer, puzzle, owners):
    """Each block has its owner's letter and color, and just the marked ones have a ring."""
    assert letters(answer, "owner", puzzle.blocks) == owners
    shaded = sorted((middle(rect), rect.get("fill")) for rect in having(answer, "iron"))
    assert shaded == sorted((block, puzzle.colors[letter]) for block, letter in owners.items())

    # The scenery has circles too, but they're all drawn before the iron.
    nodes = list(answer)
    above_iron = nodes[nodes.index(having(answer, "iron")[0]):]
    rings = [node for node in above_iron if node.tag.endswith("}circle")]
    assert sorted((int(ring.get("cx")), int(ring.get("cy"))) for ring in rings) == sorted(puzzle.marks)
    assert [key.text for key in having(answer, "key")] == ["The rings are the puzzle’s marks."]


def check_borders(answer, puzzle, owners):
    """A line runs along each side of a block that has other iron beyond it, or none."""
    cell, half = puzzle.cell, puzzle.cell // 2
    expected = set()
    for (x, y), letter in owners.items():
        for side in (-1, 1):
            if owners.get((x, y + side * cell)) != letter:
                expected.add(f"{x - half} {y + side * half}h{cell}")
            if owners.get((x + side * cell, y)) != letter:
                expected.add(f"{x + side * half} {y - half}v{cell}")
    [border] = having(answer, "border")
    assert set(border.get("d").split("M")[1:]) == expected


def check_turns(answer, puzzle, order):
    turns = having(answer, "turn")
    expected = [[str(at + 1), *puzzle.roster[letter][:4]] for at, letter in enumerate(order)]
    assert [words(turn)[:5] for turn in turns] == expected
    badges = [turn.find("{*}rect").get("fill") for turn in turns]
    assert badges == [puzzle.colors[letter] for letter in order]


def check_story(answer, puzzle, owners):
    """It names two gifts that meet in a row, and of all such pairs they have the longest border."""
    def named(line, opening):
        surname, noun = re.match(rf"{opening} (\w+) ([^,]+), ", line.text).groups()
        _, listed, keepsake, _, _ = puzzle.roster[surname[0]]
        assert surname == listed and noun in keepsake
        return surname[0]

    def neighbors(dx, dy):
        pairs = [(letter, owners.get((x + dx, y + dy))) for (x, y), letter in owners.items()]
        return [(letter, other) for letter, other in pairs if other not in (None, letter)]

    first, second, _ = having(answer, "story")
    pair = named(first, "The"), named(second, "came to rest beside the")
    in_a_row = neighbors(puzzle.cell, 0)
    sides = [set(side) for side in in_a_row + neighbors(0, puzzle.cell)]
    assert pair in in_a_row
    assert sides.count(set(pair)) == max(sides.count(set(other)) for other in in_a_row)


def check(seed, grade):
    foresight, households, max_marks = GRADES[grade]
    sheet, answer = sheets(seed, grade)
    puzzle = Puzzle(sheet)
    blocks, gifts, marks = puzzle.blocks, puzzle.gifts, puzzle.marks
    assert sum(size for _, size in gifts.values()) == len(set(blocks)) == len(blocks)
    assert len(having(sheet, "box")) == len(gifts)
    assert len(marks) <= max_marks
    check_marks(sheet, puzzle)
    check_roster(puzzle, households)
    check_spouts(sheet, puzzle)
    check_spouts(answer, puzzle)
    assert words(answer)[:2] == [TITLE, f"The answer for {puzzle.town} · No. {seed} · {grade}"]

    tried = dict(beginnings(blocks, gifts, marks))
    [order] = [order for order in tried if len(order) == len(gifts)]
    owners = tried[order]
    check_turns(answer, puzzle, order)
    check_shading(answer, puzzle, owners)
    check_borders(answer, puzzle, owners)
    check_story(answer, puzzle, owners)

    reasons = [words(turn)[5] for turn in having(answer, "turn")]
    needs = [check_reason(reason, order[:at], order, tried) for at, reason in enumerate(reasons)]
    assert max(needs) == foresight and needs.count(max(needs)) >= 2
    check_wording(sheet, puzzle, seed, grade, max(needs))


for grade in GRADES:
    for seed in range(100, 100 + (int(sys.argv[1]) if sys.argv[1:] else 20)):
        print(grade, seed)
        check(seed, grade)
