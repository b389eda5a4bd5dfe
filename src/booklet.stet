// Chooses and sets the puzzles of a booklet.
import parallel
import ./keepsakes { Unwanted }
import ./pagination { Pagination, PuzzleCount, max_puzzles }
import ./puzzle { Grade, Puzzle }

type Count = Int where 0 <= it <= max_puzzles

// How many puzzles there are of each grade. Its text is E,M,H.
pub data Counts { easy: Count, medium: Count, hard: Count }
  where 1 <= easy + medium + hard <= max_puzzles

pub Counts is Shown {
  fn text(self) -> Text { "{@easy},{@medium},{@hard}" }
}

pub Counts is FromText {
  misfit = "has to be three whole numbers, such as 2,1,1, with a total from 1 to 60"

  fn read(text: Str) -> Counts? {
    numbers = text.split(',').map(digits => Count.of(try digits.parse_digits(10)))
    [some(easy), some(medium), some(hard)] = numbers else return none
    if not (1 <= easy + medium + hard <= max_puzzles) { return none }
    Counts { easy, medium, hard }
  }
}

pub fn Counts.total(self) -> PuzzleCount { @easy + @medium + @hard }

// Whether every puzzle can have a number, if the first has this one.
pub fn Counts.can_start_at(self, seed: u64) -> Bool {
  claim result == (seed + @total() - 1 <= u64.max_value())

  u64(@total() - 1) <= u64.max_value() - seed
}

fn Counts.grade_at(self, at: Size) -> Grade {
  if at < @easy { :easy } else if at < @easy + @medium { :medium } else { :hard }
}

pub type Booklet {
  pub readonly counts: Counts,
  pub readonly seed: u64,
  pub readonly left_out: Unwanted?,
  pub readonly puzzles: List<Puzzle>,
}
  claim @puzzles.size == @counts.easy + @counts.medium + @counts.hard
  claim @seed + @puzzles.size - 1 <= u64.max_value()

  // The easy puzzles come first, and the hard ones last.
  claim every at, puzzle in @puzzles {
    (puzzle.grade == :easy) == (at < @counts.easy)
      and (puzzle.grade == :hard) == (at >= @puzzles.size - @counts.hard)
  }

  // Nobody in any puzzle brings the keepsake that's left out.
  claim if @left_out is some(unwanted) {
    every puzzle in @puzzles { not puzzle.town.has(unwanted.keepsake()) }
  }

pub fn Booklet.generate(counts: Counts, seed: u64, left_out: Unwanted? = none) -> Booklet {
  require counts.can_start_at(seed)
  claim result.counts == counts and result.seed == seed and result.left_out == left_out

  // Each puzzle is the one that its number and grade give alone, with the same left out.
  claim every at, puzzle in result.puzzles {
    identical(puzzle, Puzzle.generate(result.number(at), puzzle.grade).without(left_out))
  }

  // Sixty hard puzzles would take one core some twenty seconds.
  puzzles = parallel.filled_by(counts.total(), at => {
    Puzzle.generate(seed + u64(at), counts.grade_at(at)).without(left_out)
  })

  Booklet { counts, seed, left_out, puzzles }
}

// The number that's printed on a puzzle, which is its seed.
pub fn Booklet.number(self, at: Size) -> u64 {
  require at < @puzzles.size
  claim result == @seed + at

  @seed + u64(at)
}

pub fn Booklet.pagination(self) -> Pagination { Pagination { puzzles: @counts.total() } }

pub fn Booklet.file_name(self) -> Text {
  "booklet-{@counts.easy}-{@counts.medium}-{@counts.hard}-{@seed}.html"
}

// A line for each puzzle, which says what pages it's on.
pub fn Booklet.index(self) -> Text {
  var lines = ""
  for at, puzzle in @puzzles {
    places = @pagination().places(at)
    lines.add("{puzzle.grade.name} {@number(at)}: page {places.puzzle}, ")
    lines.add("hints {places.first_hint} and {places.second_hint}, answer {places.answer}\n")
  }

  lines
}
