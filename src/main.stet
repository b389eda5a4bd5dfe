// The command: reads the options, sets a puzzle and prints or saves its sheets.
import cli
import io
import ./puzzle { Grade, Puzzle }
import ./sheet

// Makes a logic puzzle about casting a bell, as an A4 sheet in SVG.
data Options {
  seed: u64?,              // the puzzle's number, which is random if you leave it out
  grade: Grade = :medium,  // how far ahead you must think
  answer: Bool,            // print the answer sheet, in place of the puzzle
  out: cli.File?,          // save both sheets in this folder, in place of printing one
}
  where not answer or seed is not none, "--answer needs the puzzle's --seed",
    not answer or out is none, "--out saves the answer too, so leave out --answer"

Options is cli.Cli {
  seed as "-s --seed N", grade as "-g --grade", answer as "-a --answer", out as "-o --out FOLDER"
}

// A random seed is short enough to copy from the sheet.
fn random_seed() -> u64 { u64(1 + Random.below(999_999)) }

// Prints the name of each file once it's saved.
fn save(folder: Path, name: Str, svg: Str) {
  io.save("{folder}/{name}", svg)
  Console.print(name)
}

fn run(options: Options) {
  seed = options.seed else random_seed()
  puzzle = Puzzle.generate(seed, options.grade)
  question = sheet.puzzle_sheet(puzzle.town, puzzle.marks, puzzle.grade, seed).svg()
  answer = sheet.answer_sheet(puzzle, seed).svg()
  if options.out is some(out) {
    io.make_folders(out.path())
    save(out.path(), "{puzzle.grade.name}-{seed}-puzzle.svg", question)
    save(out.path(), "{puzzle.grade.name}-{seed}-answer.svg", answer)
  } else {
    io.write_stdout(if options.answer { answer } else { question })
  }
}

fn main() -> u8 {
  options = cli.read<Options>("whose-iron") catch e { return cli.report(e) }
  run(options) catch e { return io.report(1, "whose-iron: {e}") }
  0
}
