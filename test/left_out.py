#!/usr/bin/env python3
"""Leaves out each keepsake in turn, and compares every page with the one that's made without the option."""
import functools
import re
import xml.etree.ElementTree as tree

from booklets import pages
from browser import check_booklet_fits, check_sheets_fit
from program import run
from sheets import having, parse, save, sheets, words

NAMES = """anchor anvil bathtub bedstead bench cot gate helmet hoop horseshoe kettle key knocker lantern pan
plow pot pump shears skates sled stove weathercock wheel""".split()

SIGN = " · one keepsake changed"


def mentions(name, text):
    return re.search(rf"\b{name}", text or "", re.I) is not None


@functools.cache
def easy_story(seed):
    return " ".join(line.text for line in having(sheets(seed, "easy")[1], "story"))


def first_story(name):
    """The first easy puzzle whose answer tells of this keepsake."""
    return next(seed for seed in range(2000) if mentions(name, easy_story(seed)))


def listed(book):
    """Each household's description, picture and worth."""
    entries = [entry for page in book.values() for entry in having(page, "household")]
    return [(words(entry)[2], having(entry, "icon")[0].get("d"), words(entry)[3]) for entry in entries]


def check_page(name, outline, before, after):
    """The keepsake is gone, and a page that had it bears the sign.

    Apart from that, only its pictures, its words and its story's last line have changed.
    """
    assert not any(mentions(name, text) for text in words(after))
    assert outline not in [node.get("d") for node in after.iter()]
    story = having(before, "story")
    epilogue = story[2:] if any(mentions(name, line.text) for line in story) else []
    signed = before.findall(".//{*}text")[1] if any(mentions(name, text) for text in words(before)) else None
    for old, new in zip(before.iter(), after.iter(), strict=True):
        if old.get("d") == outline:
            assert new.get("d") and new.attrib == old.attrib | {"d": new.get("d")}
        elif old is signed:
            assert (new.attrib, new.text) == (old.attrib, old.text + SIGN)
        elif old.tag.endswith("}text") and (mentions(name, old.text) or old in epilogue):
            assert new.text and new.attrib == old.attrib
        else:
            assert (new.tag, new.attrib, new.text) == (old.tag, old.attrib, old.text)

    gifts = [words(entry)[2] for entry in having(after, "household")]
    gifts += [words(turn)[3] for turn in having(after, "turn")]
    assert len(set(gifts)) == len(gifts)
    for line in having(after, "story")[:2]:
        surname, noun = re.match(r"(?:The|came to rest beside the) (\w+) ([^,]+), ", line.text).groups()
        assert any(words(turn)[2] == surname and noun in words(turn)[3] for turn in having(after, "turn"))


def check_booklet(name, seed):
    options = ["--booklet", "3,1,0", "--seed", str(seed)]
    before, after = pages(run(*options)), pages(run(*options, "--without", name))
    [outline] = {outline for description, outline, _ in listed(before) if mentions(name, description)}

    # The worked example never had it.
    assert tree.tostring(after[2]) == tree.tostring(before[2])

    # Only the cover's options name it.
    [line] = having(after[1], "command")
    assert line.text == " ".join([*options, "--without", name])
    line.text = " ".join(options)
    for old, new in zip(before.values(), after.values(), strict=True):
        check_page(name, outline, old, new)
    return listed(after)


def check_sheets(name, seed):
    """Returns the puzzle sheet and its answer, which have to be the same as those in a booklet."""
    sources = save(seed, "easy", without=name)
    book = pages(run("--booklet", "1,0,0", "--seed", seed, "--without", name))
    for alone, page in zip(parse(sources), [book[3], book[max(book)]], strict=True):
        [bound] = having(page, "sheet")
        assert words(alone) == words(bound)
        assert [icon.attrib for icon in having(alone, "icon")] == [icon.attrib for icon in having(bound, "icon")]
    return sources


keepsakes, singles = set(), []
for name in NAMES:
    seed = first_story(name)
    print(name, seed)
    keepsakes |= set(check_booklet(name, seed))
    singles += check_sheets(name, seed)

# Each of the 24 keepsakes and 10 spares has a description and a picture of its own, and one worth.
assert len(keepsakes) == len({each[0] for each in keepsakes}) == len({each[1] for each in keepsakes}) == 34

# The largest seed has the longest line under the title.
for grade in ["easy", "medium", "hard"]:
    usual = sheets(2**64 - 1, grade)
    name = next(name for name in NAMES if mentions(name, " ".join(words(usual[0]))))
    sources = save(2**64 - 1, grade, without=name)
    singles += sources
    for before, after in zip(usual, parse(sources), strict=True):
        assert words(after)[1] == words(before)[1] + SIGN

# The spares' words and the sign fit, and so does the longest line of options.
longest = run("--booklet", "10,10,10", "--seed", 2**64 - 30, "--without", "weathercock")
check_sheets_fit(singles)
check_booklet_fits(longest[:longest.index("</section>")], page_count=1)
