test "counts are three whole numbers with a total from 1 to 60" {
  expect Counts.read("2,1,0") == Counts { easy: 2, medium: 1, hard: 0 }
  expect Counts.read("0,0,60") == Counts { easy: 0, medium: 0, hard: 60 }
  expect Counts.read("007,0,0") == Counts { easy: 7, medium: 0, hard: 0 }
}

test "any other counts are refused" {
  text = each(
    "",
    "3",
    "1,2",
    "1,2,3,4",
    "1,2,3,",
    ",1,2,3",
    "1,,2",
    "1,x,2,3",
    "1, 2,3",
    "1.5,1,1",
    "-1,2,3",
    "+1,2,3",
    "0,0,0",
    "30,30,1",
    "61,0,0",
    "9223372036854775807,1,1",
    "18446744073709551617,0,0",
  )

  expect Counts.read(text) is none
}

test "counts are read back from their text" (counts: Counts) {
  expect Counts.read("{counts}") == counts
}

test "the numbers run on across the grades" {
  set_time_limit(120s)
  expect Booklet.generate(Counts { easy: 2, medium: 1, hard: 1 }, 7).puzzles == [
    Puzzle.generate(7, :easy),
    Puzzle.generate(8, :easy),
    Puzzle.generate(9, :medium),
    Puzzle.generate(10, :hard),
  ]
}

test "the last puzzle may have the largest seed, and no more" {
  counts = Counts { easy: 2, medium: 0, hard: 0 }
  expect Booklet.generate(counts, u64.max_value() - 1).number(1) == u64.max_value()
  expect not counts.can_start_at(u64.max_value())
}
