// What a puzzle's hints tell, and the pages that list them.
import markup
import ./booklet { Booklet }
import ./page { margin, page_width, text }
import ./pagination { Part, Span }
import ./puzzle { Grade, Puzzle }
import ./roster
import ./town { Town }

pub table Hint | part: Part    | subtitle: Str {
  first        | :first_hints  | "Who pours first"
  second       | :second_hints | "The first half of the order, from left to right"
}

// The households that a hint names, in the order that they pour.
fn told(puzzle: Puzzle, hint: Hint) -> List<Size> {
  claim every turn, household in result { household == puzzle.steps[turn].gift.household }
  claim if hint is :first { result.size == 1 }
  claim if hint is :second { result.size == puzzle.town.households.size / 2 }

  turns = match hint {
    :first => 1
    :second => puzzle.steps.size / 2
  }

  puzzle.steps[..turns].map(step => step.gift.household)
}

// This is only given what the hint tells, so it can't give away more. The largest seed just fits
// in front of the first household.
fn row(y: Int, grade: Grade, seed: u64, town: Town, households: [Size]) -> Html {
  var svg = text(margin, y + 22, "italic", grade.name)
  svg.add(text(margin, y + 39, "", "No. {seed}"))
  for turn, at in households {
    x = margin + 196 + turn * 112
    svg.add(roster.badge(x, y + 12, at, town.households[at]))
    svg.add(text(x + 31, y + 30, "small", town.households[at].surname))
  }

  "<g class='hint'>\n{svg}<path class='rule' d='M{margin} {y + 50} H{page_width - margin}'/></g>\n"
}

pub fn drawing(book: Booklet, hint: Hint, span: Span) -> Html {
  var svg = page.heading(hint.part.title, hint.subtitle)
  for at in span.start..span.end {
    (puzzle, y) = (book.puzzles[at], 116 + (at - span.start) * 50)
    svg.add(row(y, puzzle.grade, book.number(at), puzzle.town, told(puzzle, hint)))
  }

  svg
}

test "hard 10's hints are F, and then F, D, J, H, E" {
  set_time_limit(120s)
  puzzle = Puzzle.generate(10, :hard)
  letters = Hint.all.map(
    hint => told(puzzle, hint).map(at => puzzle.town.households[at].initial()).join("")
  )
  expect letters == ["F", "FDJHE"]
}
