// Decides what goes on each page of a booklet. Pages count from 1, and puzzles from 0.

pub const max_puzzles = 60
pub const hints_per_page = 20

pub const how_to_play_page = 2
const first_puzzle_page = 3

pub type PuzzleCount = Int where 1 <= it <= max_puzzles

// The parts that begin with a divider.
pub table Part | title: Str {
  first_hints  | "First hints"
  second_hints | "Second hints"
  answers      | "Answers"
}

// The puzzles from `start` up to, but not including, `end`.
pub data Span { start: Size, end: Size }

pub type Page =
  | cover
  | how_to_play
  | puzzle(Size)
  | blank
  | divider(Part)
  | first_hints(Span)
  | second_hints(Span)
  | answer(Size)

// The numbers of the pages that one puzzle is on.
pub data Places { puzzle: Int, first_hint: Int, second_hint: Int, answer: Int }

pub data Pagination { puzzles: PuzzleCount }

fn next_odd(number: Int) -> Int { number + 1 + number % 2 }

fn Pagination.hint_pages(self) -> Int { @puzzles.ceil_div(hints_per_page) }

pub fn Pagination.divider(self, part: Part) -> Int {
  claim result % 2 == 1

  first = next_odd(how_to_play_page + @puzzles)
  second = next_odd(first + @hint_pages())
  match part {
    :first_hints => first
    :second_hints => second
    :answers => next_odd(second + @hint_pages())
  }
}

pub fn Pagination.last_page(self) -> Int { @divider(:answers) + @puzzles }

// The puzzles on the page of hints that's this far past its divider, if the hints reach it.
fn Pagination.span(self, offset: Int) -> Span? {
  if not (1 <= offset <= @hint_pages()) { return none }
  Span { start: (offset - 1) * hints_per_page, end: min(offset * hints_per_page, @puzzles) }
}

pub fn Pagination.page(self, number: Int) -> Page {
  require 1 <= number <= @last_page()

  if number == 1 { return :cover }
  if number == how_to_play_page { return :how_to_play }
  if number < first_puzzle_page + @puzzles { return :puzzle(number - first_puzzle_page) }
  if number == @divider(:first_hints) { return :divider(:first_hints) }
  if @span(number - @divider(:first_hints)) is some(span) { return :first_hints(span) }
  if number == @divider(:second_hints) { return :divider(:second_hints) }
  if @span(number - @divider(:second_hints)) is some(span) { return :second_hints(span) }
  if number == @divider(:answers) { return :divider(:answers) }
  if number > @divider(:answers) { return :answer(number - @divider(:answers) - 1) }
  :blank
}

pub fn Pagination.places(self, puzzle: Size) -> Places {
  require puzzle < @puzzles
  claim never panics

  // The pages that a puzzle names are in the booklet, and have that puzzle on them.
  claim 1 <= result.puzzle < result.first_hint < result.second_hint < result.answer <= @last_page()
  claim @page(result.puzzle) == :puzzle(puzzle)
  claim @page(result.first_hint) is :first_hints(span) and span.start <= puzzle < span.end
  claim @page(result.second_hint) is :second_hints(span) and span.start <= puzzle < span.end
  claim @page(result.answer) == :answer(puzzle)

  Places {
    puzzle: first_puzzle_page + puzzle,
    first_hint: @divider(:first_hints) + 1 + puzzle / hints_per_page,
    second_hint: @divider(:second_hints) + 1 + puzzle / hints_per_page,
    answer: @divider(:answers) + 1 + puzzle,
  }
}

// How much a page tells of the puzzles. It's none for a page that has none of them.
spec fn tells(page: Page) -> Int? {
  match page {
    :puzzle(_) => 0
    :first_hints(_) => 1
    :second_hints(_) => 2
    :answer(_) => 3
    :cover | :how_to_play | :blank | :divider(_) => none
  }
}

// A page backs onto one of the two pages next to it, and faces the other.
pub proof fn spoils_nothing(pagination: Pagination, number: Int) {
  require 1 <= number < pagination.last_page()
  claim if tells(pagination.page(number)) is some(here)
      and tells(pagination.page(number + 1)) is some(next) {
    here == next
  }
}

// Each part has one divider, and a page is only left blank to make a divider odd.
pub proof fn dividers_are_odd(pagination: Pagination, number: Int, part: Part) {
  require 1 <= number <= pagination.last_page()
  claim (pagination.page(number) == :divider(part)) == (number == pagination.divider(part))
  claim if pagination.page(number) is :blank {
    number % 2 == 0
      and number < pagination.last_page()
      and pagination.page(number + 1) is :divider(_)
  }
}
