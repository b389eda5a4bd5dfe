// Prints or saves what a run has made, and reports the writes that fail.
import io
import ./command_line { program_name }

pub data Document { file_name: Text, content: Text }

// All of the documents are saved, but only the one at `to_print` is printed. `index` has lines that
// follow the names of the saved files.
pub data Output { documents: List<Document>, to_print: Size = 0, index: Text = "" }

// Says what couldn't be written, and returns 1, the exit code for that.
pub fn report_failed_write(e: io.Error) -> u8 { io.report(1, "{program_name}: {e}") }

pub fn Output.print(self) { io.write_stdout(@documents[@to_print].content) }

// Saves the documents until one fails, and only then prints the names of those that were saved.
pub fn Output.save(self, folder: Path) {
  io.make_folders(folder)
  var names = ""
  for document in @documents {
    io.save("{folder}/{document.file_name}", document.content) catch unsaved {
      // Only one failure can be passed on, so a second is reported here.
      if not names.is_empty() {
        io.write_stdout(names) catch unprinted { _ = report_failed_write(unprinted) }
      }

      fail unsaved
    }

    names.add("{document.file_name}\n")
  }

  io.write_stdout(names + @index)
}

pub fn print_help(lines: [LogLine]) {
  io.write_stdout(lines.map(line => "{line.unquoted()}\n").join(""))
}
