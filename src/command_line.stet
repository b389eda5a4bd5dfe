// Reads the options, and refuses those that are wrong or don't go together.
import cli
import ./booklet { Counts }
import ./keepsakes { Unwanted }
import ./puzzle { Grade }

pub const program_name: Literal = "whose-iron"

// Makes a logic puzzle about casting a bell, as an A4 sheet in SVG, or a booklet of them in HTML.
pub data Options {
  seed: u64?,          // the (first) puzzle's number, which is random if you leave it out
  grade: Grade?,       // how far ahead you must think, which is medium if you leave it out
  answer: Bool,        // print the answer sheet, in place of the puzzle
  booklet: Counts?,    // make a booklet of this many easy, medium and hard puzzles (1 to 60)
  without: Unwanted?,  // leave this keepsake out
  out: cli.File?,      // save both sheets, or the booklet, in this folder, in place of printing
}

Options is cli.Cli {
  seed as "-s --seed N",
  grade as "-g --grade",
  answer as "-a --answer",
  booklet as "--booklet E,M,H",
  without as "--without KEEPSAKE",
  out as "-o --out FOLDER"
}

table Refusal          | message: LogLine {
  repeated_without     | "--without leaves out one keepsake, so give it once"
  booklet_and_answer   | "--booklet has the answers too, so leave out --answer"
  booklet_and_grade    | "--booklet sets the grades, so leave out --grade"
  booklet_and_bad_seed | "--booklet needs a --seed from 0 to 2^64 - 1"
  booklet_overruns     | "--booklet would pass the largest seed, so lower --seed"
  answer_and_no_seed   | "--answer needs the puzzle's --seed"
  answer_and_out       | "--out saves the answer too, so leave out --answer"
}

fn refuse(refusal: Refusal) { fail cli.invalid(program_name, refusal.message) }

fn times_given(option: Str) -> Size { Env.args().count(word => word.cut('=').0 == option) }

// Fails at the first fault, or with the reason `:help` and the help's lines if that was asked for.
pub fn read() -> Options {
  claim if succeeds and result.booklet is some(counts) {
    not result.answer
      and result.grade is none
      and if result.seed is some(seed) { counts.can_start_at(seed) }
  }

  claim if succeeds and result.answer { result.seed is not none and result.out is none }

  // A repeated option takes its last value, which here would let the first keepsake back in.
  if times_given("--without") > 1 { refuse(:repeated_without) }

  options = cli.read<Options>(program_name, prints_help: false) catch e {
    // Beside --booklet, the error for a grade or a seed that can't be read has to name that too.
    if times_given("--booklet") > 0 {
      if "{e.name}" == "--grade" { refuse(:booklet_and_grade) }
      if "{e.name}" == "--seed" { refuse(:booklet_and_bad_seed) }
    }

    fail e
  }

  if options.booklet is some(counts) {
    if options.answer { refuse(:booklet_and_answer) }
    if options.grade is not none { refuse(:booklet_and_grade) }

    // A random seed is far below the largest, so only one that's given needs this.
    if options.seed is some(seed) and not counts.can_start_at(seed) { refuse(:booklet_overruns) }
  }

  if options.answer and options.seed is none { refuse(:answer_and_no_seed) }
  if options.answer and options.out is not none { refuse(:answer_and_out) }
  options
}
