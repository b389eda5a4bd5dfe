"""The rules as a sheet words them, for the scripts beside this file."""


def pour(blocks, owners, letter, spout, size):
    owners = dict(owners)
    for _ in range(size):
        empty = [block for block in blocks if block not in owners]
        floor = max(y for _, y in empty)
        x = min((abs(x - spout), x) for x, y in empty if y == floor)[1]
        owners[x, floor] = letter
    return owners


def beginnings(blocks, gifts, marks, order="", owners={}):
    """Yields every order, finished or not, that contradicts no mark, with what it has filled."""
    yield order, owners
    for letter in gifts.keys() - set(order):
        after = pour(blocks, owners, letter, *gifts[letter])
        if all((after.get(block) == letter) == (mark == letter) for block, mark in marks.items()):
            yield from beginnings(blocks, gifts, marks, order + letter, after)
