// The command: reads the options, and prints or saves a puzzle's sheets or a booklet.
import cli
import io
import ./binding
import ./booklet { Booklet, Counts }
import ./command_line { Options, program_name }
import ./puzzle { Puzzle }
import ./sheet

// What's saved can't depend on standard output, since nothing is printed until the saving is over.
claim before io.save(_, _) { io.write_stdout never called }

// Only write_stdout says when it fails. Any other print, such as cli's help, dies on a closed pipe.
claim never uses Stdout except [io.write_stdout, cli.read, cli.report]
claim before cli.read(prints_help: prints_help) { not prints_help }
claim before cli.report(e) { e.reason is not :help }

// A random seed is short enough to copy from the sheet.
fn random_seed() -> u64 { u64(1 + Random.below(999_999)) }

fn report(e: io.Error) -> u8 { io.report(1, "{program_name}: {e}") }

// Saves both sheets, and then prints the names of those that were saved.
fn save_sheets(folder: Path, stem: Str, question: Str, answer: Str) {
  (question_name, answer_name) = ("{stem}-puzzle.svg", "{stem}-answer.svg")
  io.save("{folder}/{question_name}", question)
  io.save("{folder}/{answer_name}", answer) catch unsaved {
    // Only one failure can be passed on, so a second is reported here.
    io.write_stdout("{question_name}\n") catch unprinted { _ = report(unprinted) }
    fail unsaved
  }

  io.write_stdout("{question_name}\n{answer_name}\n")
}

fn make_sheets(options: Options, seed: u64) {
  puzzle = Puzzle.generate(seed, options.grade else :medium).without(options.without)
  question = sheet.puzzle_sheet(puzzle.town, puzzle.marks, puzzle.grade, seed).svg()
  answer = sheet.answer_sheet(puzzle, seed).svg()
  if options.out is some(out) {
    io.make_folders(out.path())
    save_sheets(out.path(), "{puzzle.grade.name}-{seed}", question, answer)
  } else {
    io.write_stdout(if options.answer { answer } else { question })
  }
}

fn make_booklet(options: Options, counts: Counts, seed: u64) {
  book = Booklet.generate(counts, seed, options.without)
  html = binding.document(book)
  if options.out is some(out) {
    io.make_folders(out.path())
    io.save("{out.path()}/{book.file_name()}", html)
    io.write_stdout("{book.file_name()}\n{book.index()}")
  } else {
    io.write_stdout(html)
  }
}

fn run(options: Options) {
  seed = options.seed else random_seed()
  if options.booklet is some(counts) {
    make_booklet(options, counts, seed)
  } else {
    make_sheets(options, seed)
  }
}

fn print_help(lines: [LogLine]) -> u8 {
  io.write_stdout(lines.map(line => "{line.unquoted()}\n").join("")) catch e { return report(e) }
  0
}

fn main() -> u8 {
  claim if io.save failed _ or io.write_stdout failed _ { result == 1 }
  claim after io.save(_, _) failed unsaved { report(unsaved) called }
  claim after io.write_stdout(_) failed unprinted { report(unprinted) called }

  options = command_line.read() catch e {
    return if e.reason is :help { print_help(e.help) } else { cli.report(e) }
  }

  run(options) catch e { return report(e) }
  0
}
