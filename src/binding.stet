// Draws a booklet's pages, and binds them into one HTML document.
import markup
import ./booklet { Booklet }
import ./card
import ./cover
import ./hints
import ./how_to_play
import ./page { center, margin, page_height, page_width, text, title }
import ./pagination { Page }
import ./sheet { Sheet }

const style: Html = embed "art/booklet.html"

// The baseline of the page number.
const footer = 1154

// A sheet shrinks towards the top of the page, which leaves room for the footer and the binding.
fn shrunk(whole: Sheet) -> Html {
  "<g class='sheet' transform='translate(21 0) scale(.95)'>\n{whole.drawing()}</g>\n"
}

fn puzzle_page(book: Booklet, at: Size) -> Html {
  puzzle = book.puzzles[at]
  places = book.pagination().places(at)
  directions =
    "Hints on pages {places.first_hint} and {places.second_hint} · Answer on page {places.answer}"

  Html.join([
    shrunk(sheet.puzzle_sheet(puzzle.town, puzzle.marks, puzzle.grade, book.number(at))),
    text(center, footer, "directions italic quiet middle", directions),
  ])
}

fn drawing(book: Booklet, content: Page) -> Html {
  match content {
    // The cover defines the shadows for every page.
    :cover => "{card.shadows}{cover.drawing(book)}"
    :how_to_play => how_to_play.drawing()
    :puzzle(at) => puzzle_page(book, at)
    :blank => ""
    :divider(part) => text(center, 520, "display middle", part.title)
    :first_hints(span) => hints.drawing(book, :first, span)
    :second_hints(span) => hints.drawing(book, :second, span)
    :answer(at) => shrunk(sheet.answer_sheet(book.puzzles[at], book.number(at)))
  }
}

// The number goes in the outer corner, away from the binding.
fn page_number(number: Int) -> Html {
  if number % 2 == 0 { return text(margin, footer, "folio", "{number}") }
  text(page_width - margin, footer, "folio end", "{number}")
}

fn bound_page(book: Booklet, number: Int) -> Html {
  content = book.pagination().page(number)
  var svg = drawing(book, content)
  if content is not (:cover | :blank) { svg.add(page_number(number)) }
  """
    <section class="page"><svg xmlns="http://www.w3.org/2000/svg" viewBox="0 0 {page_width} {page_height}">
    {svg}</svg></section>

    """
}

pub fn document(book: Booklet) -> Text {
  pages = List.filled_by(book.pagination().last_page(), at => bound_page(book, at + 1))
  html: Html = """
    <!doctype html>
    <html lang="en">
    <head>
    <meta charset="utf-8">
    <title>{title}: booklet {book.counts.text()} from No. {book.seed}</title>
    {page.style}{style}</head>
    <body>
    {pages}</body>
    </html>

    """

  html.into_text()
}
