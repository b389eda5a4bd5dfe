import ./model

test "a puzzle has one answer, which takes just the foresight of its grade" {
  set_time_limit(120s)
  (grade, foresight) = each((Grade.easy, 1), (Grade.medium, 2), (Grade.hard, 3))
  puzzle = Puzzle.generate(each(0, 1, 2, 3, 4, 5, 6, u64.max_value()), grade)
  blocks = puzzle.town.mould.blocks()
  order = puzzle.steps.map(step => step.gift)
  expect model.only_solution(blocks, puzzle.town.gifts(), puzzle.marks)
    == model.Solution { order, foresight }

  var shaded = Map<casting.Block, Size>()
  for step in puzzle.steps {
    for block in step.filled { shaded[block] = step.gift.household }
  }

  expect shaded == model.cast(blocks, order)
  expect shaded.size == blocks.size
}

test "the marks are few, so at least two households have none" {
  set_time_limit(120s)
  puzzle = Puzzle.generate(each(10, 11, 12), each(Grade.all))
  expect puzzle.marks.size <= puzzle.town.households.size - 2
  expect puzzle.steps.all(step => step.false_starts.size <= 3)
}

test "a seed always gives the same puzzle, and the next seed gives another" {
  expect Puzzle.generate(7, :easy) == Puzzle.generate(7, :easy)
  expect Puzzle.generate(7, :easy).town != Puzzle.generate(8, :easy).town
}

// All that makes one puzzle differ from another. The bell has its top row first, and each block has
// the initial of its iron, which is a capital where it's marked.
fn describe(puzzle: Puzzle) -> Text {
  town = puzzle.town
  initials = puzzle.steps.map(step => town.households[step.gift.household].initial())
  var lines: List<Text> = ["{town.name}, poured {initials.join("")}"]
  for household in town.households {
    lines.push(
      "{household.surname} at {household.spout}: {household.keepsake.name}, {household.keepsake.blocks}"
    )
  }

  for row in reverse 0..town.mould.rows() {
    var line = ".".repeat(town.mould.first_column(row))
    for block in town.mould.blocks().filter(block => block.row == row) {
      turn = puzzle.steps.find_where(step => step.filled.has(block)) else panic("a block is empty")
      is_marked = puzzle.marks.any(mark => mark.block == block)
      line.add(if is_marked { initials[turn] } else { initials[turn].lower_ascii() })
    }

    lines.push(line.pad_end(town.mould.columns(), '.'))
  }

  lines.join("\n")
}

test "leaving out a keepsake changes nothing else in a puzzle" {
  puzzle = Puzzle.generate(1, :easy)
  expect describe(puzzle.without(Unwanted.cot)) == describe(puzzle).replace("cot, 4", "flatiron, 4")
  expect puzzle.without(Unwanted.anvil) == puzzle and puzzle.without(none) == puzzle
}

// People keep printed sheets, and ask for their answers later. If one of these three tests fails,
// those are now wrong. test/same_puzzles.py pins many more.
test "easy puzzle 1 is the one that has always been printed" {
  expect describe(Puzzle.generate(1, :easy)) == """
    Tallowby, poured BAEDFC
    Ashby at 0: cot, 4
    Bellamy at 2: pot, 7
    Crane at 3: pan, 5
    Dove at 4: key, 3
    Eastwick at 5: plow, 9
    Fenn at 8: sled, 6
    ...ccc...
    ..Ccfff..
    ..Fddff..
    ..Deeee..
    .aaeeeee.
    bbbbbbbAa
    """
}

test "medium puzzle 1 is the one that has always been printed" {
  set_time_limit(120s)
  expect describe(Puzzle.generate(1, :medium)) == """
    Marlbridge, poured DGHCFBEA
    Alder at 0: weathercock, 6
    Birch at 1: stove, 11
    Crane at 2: bathtub, 8
    Dewhurst at 3: anvil, 7
    Ellery at 4: pump, 10
    Farrow at 6: plow, 9
    Garland at 7: anchor, 11
    Hobday at 8: skates, 4
    ....aaaa....
    ...eeeeaa...
    ...eeeeeE...
    ...bbbbbb...
    ...bbbfbb...
    ..fFffffff..
    ..ccCccccc..
    .hHhggggggh.
    ddDddddggggg
    """
}

test "hard puzzle 1 is the one that has always been printed" {
  set_time_limit(120s)
  expect describe(Puzzle.generate(1, :hard)) == """
    Fallowstow, poured HCAGDBJIFE
    Applegate at 0: horseshoe, 3
    Budd at 3: weathercock, 6
    Cobb at 4: shears, 4
    Dimmock at 5: hoop, 5
    Eccles at 6: lantern, 6
    Fuller at 7: gate, 9
    Garland at 8: pot, 7
    Honeywell at 9: anchor, 11
    Ives at 10: anvil, 7
    Juniper at 11: wheel, 8
    ....eeee....
    ...Eeffff...
    ..fffffiii..
    ..IiiiJjjj..
    ..Bbbbjjjj..
    .bdddddgggb.
    .aacccAgggG.
    chhhhhhhhhhh
    """
}
