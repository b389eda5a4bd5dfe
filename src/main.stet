// The command: makes the sheets or the booklet that the options ask for, and prints or saves them.
import cli
import io
import ./binding
import ./booklet { Booklet, Counts }
import ./command_line { Options }
import ./output { Document, Output, print_help, report_failed_write }
import ./puzzle { Puzzle }
import ./sheet

// What's saved can't depend on standard output, since nothing is printed until the saving is over.
claim before io.save(_, _) { io.write_stdout never called }

// Only write_stdout says when it fails. Any other print, such as cli's help, dies on a closed pipe.
claim never uses Stdout except [io.write_stdout, cli.read, cli.report]
claim before cli.read(prints_help: prints_help) { not prints_help }
claim before cli.report(e) { e.reason is not :help }

// A random seed is short enough to copy from the sheet.
fn random_seed() -> u64 { u64(1 + Random.below(999_999)) }

fn make_sheets(options: Options, seed: u64) -> Output {
  puzzle = Puzzle.generate(seed, options.grade else :medium).without(options.without)
  question = sheet.puzzle_sheet(puzzle.town, puzzle.marks, puzzle.grade, seed).svg()
  answer = sheet.answer_sheet(puzzle, seed).svg()
  stem = "{puzzle.grade.name}-{seed}"
  Output {
    documents: [
      Document { file_name: "{stem}-puzzle.svg", content: question },
      Document { file_name: "{stem}-answer.svg", content: answer },
    ],
    to_print: if options.answer { 1 } else { 0 },
  }
}

fn make_booklet(options: Options, counts: Counts, seed: u64) -> Output {
  book = Booklet.generate(counts, seed, options.without)
  Output {
    documents: [Document { file_name: book.file_name(), content: binding.document(book) }],
    index: book.index(),
  }
}

fn run(options: Options) {
  seed = options.seed else random_seed()
  made = if options.booklet is some(counts) {
    make_booklet(options, counts, seed)
  } else {
    make_sheets(options, seed)
  }

  if options.out is some(folder) { made.save(folder.path()) } else { made.print() }
}

// Says what's wrong with the options, and returns 2, the exit code for that.
fn report_wrong_options(e: cli.Error) -> u8 { cli.report(e) }

fn main() -> u8 {
  claim if io.save failed _ or io.write_stdout failed _ { result == 1 }
  claim after io.save(_, _) failed unsaved { report_failed_write(unsaved) called }
  claim after io.write_stdout(_) failed unprinted { report_failed_write(unprinted) called }

  options = command_line.read() catch e {
    if e.reason is not :help { return report_wrong_options(e) }
    print_help(e.help) catch unprinted { return report_failed_write(unprinted) }
    return 0
  }

  run(options) catch e { return report_failed_write(e) }
  0
}
