import ./casting { Gift }

// Reads a picture that has the top row first, and a digit for each step.
fn steps_in(picture: Str) -> List<Step> {
  rows = picture.split('/').list().reversed()
  List.filled_by(3, household => {
    var filled = List<Block>()
    for row, digits in rows {
      for column, digit in digits.bytes {
        if digit.to_digit(10) == household { filled.push(Block { row, column }) }
      }
    }

    gift = Gift { household, spout: 0, size: filled.size }
    Step { gift, filled, foresight: 1, false_starts: [] }
  })
}

test "gifts that only lie on top of each other aren't side by side" {
  expect pair_with_longest_border(steps_in("222/111/000")) is none
  expect pair_with_longest_border(steps_in("221/111/000")) == Neighbors { left: 2, right: 1 }
}

test "the pair with the longest border is chosen" {
  expect pair_with_longest_border(steps_in("222/112/011")) == Neighbors { left: 1, right: 2 }
}

test "the line names both households and their keepsakes" {
  anvil = Household { surname: "Ashby", keepsake: :anvil, spout: 0 }
  cot = Household { surname: "Birch", keepsake: :cot, spout: 1 }
  expect story(anvil, cot) == [
    "The Ashby anvil, which woke the street for forty years,",
    "came to rest beside the Birch cot, where five children learned to sleep.",
    "One will wake the town, and the other will ask for five more minutes.",
  ]
}

test "each pair of themes has an epilogue of its own" {
  epilogues = Theme.all.flat_map(a => Theme.all.map(b => epilogue(a, b)))
  expect Set.of(epilogues).size == 15
}
