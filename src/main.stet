// The command: reads the options, sets a puzzle and prints its sheet.
import cli
import io
import ./puzzle { Grade, Puzzle }
import ./sheet

// Prints a logic puzzle about casting a bell, as an A4 sheet in SVG.
data Options {
  seed: u64?,              // the puzzle's number, which is random if you leave it out
  grade: Grade = :medium,  // how far ahead you must think
  answer: Bool,            // print the answer sheet, in place of the puzzle
} where not answer or seed is not none, "--answer needs the puzzle's --seed"

Options is cli.Cli {
  seed as "-s --seed N", grade as "-g --grade", answer as "-a --answer"
}

// A random seed is short enough to copy from the sheet.
fn random_seed() -> u64 { u64(1 + Random.below(999_999)) }

fn run(options: Options) {
  seed = options.seed else random_seed()
  puzzle = Puzzle.generate(seed, options.grade)
  svg = if options.answer {
    sheet.answer_sheet(puzzle, seed)
  } else {
    sheet.puzzle_sheet(puzzle.town, puzzle.marks, puzzle.grade, seed)
  }

  io.write_stdout(svg)
}

fn main() -> u8 {
  options = cli.read<Options>("whose-iron") catch e { return cli.report(e) }
  run(options) catch e { return io.report(1, "whose-iron: {e}") }
  0
}
