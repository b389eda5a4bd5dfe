// A plain model, which lays the pages down one after another, as README.md lists them.
fn model_pages(count: Size) -> List<Page> {
  puzzles = List.filled_by(count, at => at)
  spans = puzzles.chunks(20).map(chunk => Span { start: chunk[0], end: chunk[0] + chunk.size })
  var pages: List<Page> = [:cover, :how_to_play]
  for at in puzzles { pages.push(:puzzle(at)) }
  for part in Part.all {
    if pages.size % 2 == 1 { pages.push(:blank) }
    pages.push(:divider(part))
    match part {
      :first_hints => for span in spans { pages.push(:first_hints(span)) }
      :second_hints => for span in spans { pages.push(:second_hints(span)) }
      :answers => for at in puzzles { pages.push(:answer(at)) }
    }
  }

  pages
}

test "a booklet of any size has the model's pages" {
  pagination = Pagination { puzzles: each(1..=60) }
  pages = List.filled_by(pagination.last_page(), at => pagination.page(at + 1))
  expect pages == model_pages(pagination.puzzles)
}

test "the twenty-first puzzle starts a new page of hints" {
  pagination = Pagination { puzzles: 21 }
  expect pagination.places(19) == Places { puzzle: 22, first_hint: 26, second_hint: 30, answer: 53 }
  expect pagination.places(20) == Places { puzzle: 23, first_hint: 27, second_hint: 31, answer: 54 }
}
