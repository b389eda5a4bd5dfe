import ./model

test "a puzzle has one answer, which takes just the foresight of its grade" {
  set_time_limit(120s)
  (grade, foresight) = each((Grade.easy, 1), (Grade.medium, 2), (Grade.hard, 3))
  puzzle = Puzzle.generate(each(0, 1, 2, 3, 4, 5, 6, u64.max_value()), grade)
  blocks = puzzle.town.mould.blocks()
  order = puzzle.steps.map(step => step.gift)
  expect model.only_solution(blocks, puzzle.town.gifts(), puzzle.marks)
    == model.Solution { order, foresight }

  var shaded = Map<casting.Block, Size>()
  for step in puzzle.steps {
    for block in step.filled { shaded[block] = step.gift.household }
  }

  expect shaded == model.cast(blocks, order)
  expect shaded.size == blocks.size
}

test "the marks are few, so at least two households have none" {
  set_time_limit(120s)
  puzzle = Puzzle.generate(each(10, 11, 12), each(Grade.all))
  expect puzzle.marks.size <= puzzle.town.households.size - 2
  expect puzzle.steps.all(step => step.false_starts.size <= 3)
}

test "a seed always gives the same puzzle, and the next seed gives another" {
  expect Puzzle.generate(7, :easy) == Puzzle.generate(7, :easy)
  expect Puzzle.generate(7, :easy).town != Puzzle.generate(8, :easy).town
}

// People keep printed sheets, and ask for their answers later. If this fails, those are now wrong.
test "puzzle 1 of each grade is the one that has always been printed" {
  set_time_limit(120s)
  (grade, expected) = each(
    (Grade.easy, "Bellamy Ashby Eastwick Dove Fenn Crane"),
    (Grade.medium, "Dewhurst Garland Hobday Crane Farrow Birch Ellery Alder"),
    (Grade.hard, "Honeywell Cobb Applegate Garland Dimmock Budd Juniper Ives Fuller Eccles"),
  )

  puzzle = Puzzle.generate(1, grade)
  surnames = puzzle.steps.map(step => puzzle.town.households[step.gift.household].surname)
  expect surnames.join(" ") == expected
}
