#!/usr/bin/env python3
"""Solves printed puzzles from nothing but the picture, and compares each with its answer sheet.

It takes the number of seeds to try for each grade.
"""
import re
import sys

from sheets import Puzzle, having, letters, middle, sheets, words

FORESIGHT = {"easy": 1, "medium": 2, "hard": 3}


def pour(blocks, owners, letter, spout, size):
    owners = dict(owners)
    for _ in range(size):
        empty = [block for block in blocks if block not in owners]
        floor = max(y for _, y in empty)
        x = min((abs(x - spout), x) for x, y in empty if y == floor)[1]
        owners[x, floor] = letter
    return owners


def beginnings(blocks, gifts, marks, order="", owners={}):
    """Yields every order, finished or not, that contradicts no mark, with what it has filled."""
    yield order, owners
    for letter in gifts.keys() - set(order):
        after = pour(blocks, owners, letter, *gifts[letter])
        if all((after.get(block) == letter) == (mark == letter) for block, mark in marks.items()):
            yield from beginnings(blocks, gifts, marks, order + letter, after)


def check_reason(reason, done, poured, tried):
    """Checks what the answer sheet says of the wrong turns that could follow the order `done`."""
    wrong = [order[len(done):] for order in tried if order.startswith(done) and order != done]
    wrong = [trail for trail in wrong if trail[0] != poured]
    assert set(re.findall(r"\b[A-J]\b", reason)) == {trail[0] for trail in wrong}
    longest = max(map(len, wrong), default=0)
    assert re.search(["No other gift|The last gift", "nobody can", "one more can"][longest], reason)
    return longest + 1


def check(seed, grade):
    puzzle, answer = sheets(seed, grade)
    read = Puzzle(puzzle)
    blocks, marks, spouts, roster, gifts = read.blocks, read.marks, read.spouts, read.roster, read.gifts
    assert sum(size for _, size in gifts.values()) == len(set(blocks))
    assert set(spouts.values()) <= {x for x, _ in blocks}
    assert len(having(puzzle, "box")) == len(gifts)
    assert len(having(puzzle, "marked")) == len(marks) and not having(puzzle, "iron")

    tried = dict(beginnings(blocks, gifts, marks))
    [order] = [order for order in tried if len(order) == len(gifts)]
    turns = [words(turn) for turn in having(answer, "turn")]
    assert [turn[1:4] for turn in turns] == [roster[letter][:3] for letter in order]
    owners = tried[order]
    assert letters(answer, "owner", blocks) == owners

    colors = {words(group)[0]: group[0].get("fill") for group in having(puzzle, "household")}
    assert len(set(colors.values())) == len(gifts)
    for rect in having(puzzle, "marked") + having(answer, "iron"):
        assert rect.get("fill") == colors[owners[middle(rect)]]

    story = " ".join(text.text for text in having(answer, "story"))
    left, right = re.match(r"The (.).* beside the ([A-J])", story).groups()
    cell = int(having(puzzle, "block")[0].get("width"))
    assert left != right and roster[left][1] in story and roster[right][1] in story
    assert any(owners[x, y] == left and owners.get((x + cell, y)) == right for x, y in blocks)

    needs = [check_reason(turn[4], order[:at], order[at], tried) for at, turn in enumerate(turns)]
    assert max(needs) == FORESIGHT[grade] and needs.count(max(needs)) >= 2


for grade in FORESIGHT:
    for seed in range(100, 100 + (int(sys.argv[1]) if sys.argv[1:] else 20)):
        print(grade, seed)
        check(seed, grade)
