import ./model

test "a puzzle has one answer, which takes just the foresight of its grade" {
  set_time_limit(120s)
  (grade, foresight) = each((Grade.easy, 1), (Grade.medium, 2), (Grade.hard, 3))
  puzzle = Puzzle.generate(each(0, 1, 2, 3, 4, 5, 6, u64.max_value()), grade)
  blocks = puzzle.town.mould.blocks()
  order = puzzle.steps.map(step => step.gift)
  expect model.only_solution(blocks, puzzle.town.gifts(), puzzle.marks)
    == model.Solution { order, foresight }

  var shaded = Map<casting.Block, Size>()
  for step in puzzle.steps {
    for block in step.filled { shaded[block] = step.gift.household }
  }

  expect shaded == model.cast(blocks, order)
  expect shaded.size == blocks.size
}

test "the marks are few, so at least two households have none" {
  set_time_limit(120s)
  puzzle = Puzzle.generate(each(10, 11, 12), each(Grade.all))
  expect puzzle.marks.size <= puzzle.town.households.size - 2
  expect puzzle.steps.all(step => step.false_starts.size <= 3)
}

test "a seed always gives the same puzzle, and the next seed gives another" {
  expect Puzzle.generate(7, :easy) == Puzzle.generate(7, :easy)
  expect Puzzle.generate(7, :easy).town != Puzzle.generate(8, :easy).town
}
