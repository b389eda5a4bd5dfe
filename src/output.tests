// These tests run the real main, to see what it saves, and what it does when a write fails.
import server/scenarios {
  CommandResult, count_files_containing, read_file, run_command, start_command, write_file,
}
import ./main { with_tool }

// Runs the tool into a pipe whose reader has gone.
fn run_unread(arguments: Str) -> CommandResult {
  tool = start_command(arguments)
  tool.close_output()
  exit_code = tool.wait_for_exit(1m) else panic("the tool didn't end")
  CommandResult { exit_code, stdout: tool.stdout(), stderr: tool.stderr() }
}

const unread_error = "whose-iron: \"standard output\": it's closed\n"

test "--out saves the same two sheets that would be printed" with scenarios {
  with_tool(() => {
    expect run_command("-g easy -s 7 --out sheets")
      == CommandResult { stdout: "easy-7-puzzle.svg\neasy-7-answer.svg\n" }
    expect read_file("sheets/easy-7-puzzle.svg") == run_command("-g easy -s 7").stdout
    expect read_file("sheets/easy-7-answer.svg") == run_command("-g easy -s 7 -a").stdout
  })
}

test "--out makes nested folders, and names the sheets by the seed's last value" with scenarios {
  set_time_limit(120s)
  with_tool(() => {
    expect run_command("-s 1 -s 007 -o term/week/sheets")
      == CommandResult { stdout: "medium-7-puzzle.svg\nmedium-7-answer.svg\n" }
    expect read_file("term/week/sheets/medium-7-puzzle.svg") == run_command("-s 7").stdout
    expect read_file("term/week/sheets/medium-7-answer.svg") == run_command("-s 7 -a").stdout
  })
}

test "--without saves the sheets that it would print, under their usual names" with scenarios {
  set_time_limit(120s)
  (options, name) = each(
    ("--seed 2 --grade easy --without anvil", "easy-2"),
    ("--seed 7 --grade easy --without anvil", "easy-7"),
    ("--without bathtub --seed 7 --grade hard", "hard-7"),
  )

  with_tool(() => {
    expect run_command("{options} --out sheets")
      == CommandResult { stdout: "{name}-puzzle.svg\n{name}-answer.svg\n" }
    expect read_file("sheets/{name}-puzzle.svg") == run_command(options).stdout
    expect read_file("sheets/{name}-answer.svg") == run_command("{options} --answer").stdout
  })
}

test "--out saves the booklet that would be printed, and says where its puzzles are"
    with scenarios {
  set_time_limit(120s)
  with_tool(() => {
    expect run_command("--booklet 2,1,1 --seed 7 --out books") == CommandResult {
      stdout: """
        booklet-2-1-1-7.html
        easy 7: page 3, hints 8 and 10, answer 12
        easy 8: page 4, hints 8 and 10, answer 13
        medium 9: page 5, hints 8 and 10, answer 14
        hard 10: page 6, hints 8 and 10, answer 15

        """,
    }

    printed = run_command("--booklet 2,1,1 --seed 7")
    expect printed.exit_code == 0 and printed.stderr == ""
    expect printed.stdout.starts_with("<!doctype html>") and printed.stdout.ends_with("</html>\n")
    expect read_file("books/booklet-2-1-1-7.html") == printed.stdout
    expect read_file("books/easy-7-puzzle.svg") is none
  })
}

test "a booklet's name has its counts without leading zeros" with scenarios {
  set_time_limit(120s)
  options = "--booklet=00,02,0 --seed=5 --without=bathtub"
  with_tool(() => {
    expect run_command("{options} --out=books") == CommandResult {
      stdout: """
        booklet-0-2-0-5.html
        medium 5: page 3, hints 6 and 8, answer 10
        medium 6: page 4, hints 6 and 8, answer 11

        """,
    }

    expect read_file("books/booklet-0-2-0-5.html") == run_command(options).stdout
  })
}

test "--without is on a booklet's cover, and not in its name or its list" with scenarios {
  set_time_limit(120s)
  with_tool(() => {
    expect run_command("--booklet 2,1,0 --seed 7 --without hoop --out books") == CommandResult {
      stdout: """
        booklet-2-1-0-7.html
        easy 7: page 3, hints 8 and 10, answer 12
        easy 8: page 4, hints 8 and 10, answer 13
        medium 9: page 5, hints 8 and 10, answer 14

        """,
    }

    saved = read_file("books/booklet-2-1-0-7.html") else panic("the booklet wasn't saved")
    expect saved.contains(">--booklet 2,1,0 --seed 7 --without hoop<") and saved.count("hoop") == 1
  })
}

test "leaving the cot out of a saved booklet doesn't bring the anvil" with scenarios {
  with_tool(() => {
    expect run_command("--booklet 1,0,0 --seed 7 --without cot --out books") == CommandResult {
      stdout: "booklet-1-0-0-7.html\neasy 7: page 3, hints 6 and 8, answer 10\n",
    }

    expect count_files_containing("birdcage") == 1 and count_files_containing("anvil") == 0
  })
}

test "a folder that can't be made is reported" with scenarios {
  (options, folder) = each(("-g easy", "taken"), ("--booklet 1,0,0 --seed 7", "books"))
  with_tool(() => {
    write_file(folder, "This is a file.\n")
    failed = run_command("{options} --out {folder}")
    expect failed.exit_code == 1 and failed.stdout == "" and failed.stderr.contains(folder)
    expect read_file(folder) == "This is a file.\n"
  })
}

test "a sheet that can't be saved is reported, and one that was saved is named" with scenarios {
  (options, blocked, names) = each(
    ("--without anvil", "easy-2-answer.svg", "easy-2-puzzle.svg\n"),
    ("", "easy-2-puzzle.svg", ""),
  )

  with_tool(() => {
    write_file("sheets/{blocked}/keep.txt", "A folder is in the sheet's place.\n")
    failed = run_command("--seed 2 --grade easy {options} --out sheets")
    expect failed.exit_code == 1 and failed.stdout == names and failed.stderr.contains(blocked)
    expect count_files_containing("<svg") == names.lines().size
  })
}

test "a booklet that can't be saved is reported, and isn't listed" with scenarios {
  with_tool(() => {
    write_file("books/booklet-1-0-0-7.html/keep.txt", "A folder is in the booklet's place.\n")
    failed = run_command("--booklet 1,0,0 --seed 7 --out books")
    expect failed.exit_code == 1 and failed.stdout == ""
    expect failed.stderr.contains("booklet-1-0-0-7.html") and count_files_containing("<svg") == 0
  })
}

test "--out replaces an old answer, even if nobody reads the names" with scenarios {
  with_tool(() => {
    expect run_command("--seed 2 --grade easy --out sheets")
      == CommandResult { stdout: "easy-2-puzzle.svg\neasy-2-answer.svg\n" }
    expect count_files_containing("anvil") == 2

    unread = run_unread("--seed 2 --grade easy --without anvil --out sheets")
    expect count_files_containing("anvil") == 0 and count_files_containing("birdcage") == 2
    expect unread == CommandResult { exit_code: 1, stderr: unread_error }
  })
}

test "help that can't be printed is reported" with scenarios {
  with_tool(() => {
    expect run_unread("--help") == CommandResult { exit_code: 1, stderr: unread_error }
  })
}
