// These tests run the real main on a simulated machine.
import server/scenarios {
  CommandResult, count_files_containing, read_file, run_command, start_command, write_file,
}

// Other modules' tests use this too.
pub fn with_tool(scene: fn()) { scenarios.run(main, autostart: false, scene) }

test "it prints a sheet of the grade and seed that were asked for" with scenarios {
  with_tool(() => {
    printed = run_command("--seed 7 --grade easy")
    expect printed.exit_code == 0 and printed.stderr == ""
    expect printed.stdout.starts_with("<svg ") and printed.stdout.ends_with("</svg>\n")
    expect printed.stdout.contains("No. 7 · easy")
    expect run_command("-s 7").stdout.contains("No. 7 · medium")
  })
}

// Reads the puzzle's number from its sheet.
fn number_on(svg: Str) -> Text {
  after = svg.cut_text("No. ").1 else panic("the sheet has no number")
  after.cut('<').0
}

test "a random puzzle can be printed again from the number on its sheet" with scenarios {
  with_tool(() => {
    first = run_command("-g easy")
    expect run_command("-g easy -s {number_on(first.stdout)}") == first
  })
}

test "--answer prints the answer sheet" with scenarios {
  with_tool(() => {
    expect run_command("--answer -g easy -s 7").stdout.contains("the answer to No. 7")
  })
}

test "a reason doesn't let gift I be read as the pronoun" with scenarios {
  set_time_limit(120s)
  with_tool(() => {
    answer = run_command("-g hard -s 7 -a").stdout
    expect answer.contains(">Gift I also fits, but then nobody can follow.<")
    expect answer.contains(">Gifts I and J also fit, but at most one more can follow.<")
  })
}

test "keepsakes wait at the spouts and in the roster, and are gone from the answer" with scenarios {
  with_tool(() => {
    (waiting, poured) = (run_command("-g easy -s 7").stdout, run_command("-g easy -s 7 -a").stdout)
    expect waiting.count("class=\"coat\"") == 6 and waiting.count("class='icon'") == 12
    expect poured.count("class=\"coat\"") == 6 and poured.count("class='icon'") == 0
  })
}

test "--out saves the same two sheets that would be printed" with scenarios {
  with_tool(() => {
    expect run_command("-g easy -s 7 --out sheets")
      == CommandResult { stdout: "easy-7-puzzle.svg\neasy-7-answer.svg\n" }
    expect read_file("sheets/easy-7-puzzle.svg") == run_command("-g easy -s 7").stdout
    expect read_file("sheets/easy-7-answer.svg") == run_command("-g easy -s 7 -a").stdout
  })
}

// Runs the tool into a pipe whose reader has gone.
fn run_unread(arguments: Str) -> CommandResult {
  tool = start_command(arguments)
  tool.close_output()
  exit_code = tool.wait_for_exit(1m) else panic("the tool didn't end")
  CommandResult { exit_code, stdout: tool.stdout(), stderr: tool.stderr() }
}

const unread_error = "whose-iron: \"standard output\": it's closed\n"

test "--out replaces an old answer, even if nobody reads the names" with scenarios {
  with_tool(() => {
    expect run_command("--seed 2 --grade easy --out sheets")
      == CommandResult { stdout: "easy-2-puzzle.svg\neasy-2-answer.svg\n" }
    expect count_files_containing("anvil") == 2

    unread = run_unread("--seed 2 --grade easy --without anvil --out sheets")
    expect count_files_containing("anvil") == 0 and count_files_containing("birdcage") == 2
    expect unread == CommandResult { exit_code: 1, stderr: unread_error }
  })
}

test "help that can't be printed is reported" with scenarios {
  with_tool(() => {
    expect run_unread("--help") == CommandResult { exit_code: 1, stderr: unread_error }
  })
}

test "a sheet that can't be saved is reported, and one that was saved is named" with scenarios {
  (options, blocked, names) = each(
    ("--without anvil", "easy-2-answer.svg", "easy-2-puzzle.svg\n"),
    ("", "easy-2-puzzle.svg", ""),
  )

  with_tool(() => {
    write_file("sheets/{blocked}/keep.txt", "A folder is in the sheet's place.\n")
    failed = run_command("--seed 2 --grade easy {options} --out sheets")
    expect failed.exit_code == 1 and failed.stdout == names and failed.stderr.contains(blocked)
    expect count_files_containing("<svg") == names.lines().size
  })
}

test "a folder that can't be made is reported" with scenarios {
  with_tool(() => {
    write_file("taken", "a file")
    failed = run_command("-g easy --out taken")
    expect failed.exit_code == 1 and failed.stdout == "" and failed.stderr.contains("taken")
    expect read_file("taken") == "a file"
  })
}

test "--out saves the booklet that would be printed, and says where its puzzles are"
    with scenarios {
  set_time_limit(120s)
  with_tool(() => {
    expect run_command("--booklet 2,1,1 --seed 7 --out books") == CommandResult {
      stdout: """
        booklet-2-1-1-7.html
        easy 7: page 3, hints 8 and 10, answer 12
        easy 8: page 4, hints 8 and 10, answer 13
        medium 9: page 5, hints 8 and 10, answer 14
        hard 10: page 6, hints 8 and 10, answer 15

        """,
    }

    printed = run_command("--booklet 2,1,1 --seed 7")
    expect printed.exit_code == 0 and printed.stderr == ""
    expect printed.stdout.starts_with("<!doctype html>") and printed.stdout.ends_with("</html>\n")
    expect read_file("books/booklet-2-1-1-7.html") == printed.stdout
    expect read_file("books/easy-7-puzzle.svg") is none
  })
}

test "a booklet may end on the largest seed" with scenarios {
  set_time_limit(120s)
  with_tool(() => {
    expect run_command("--booklet 0,0,1 --seed 18446744073709551615 --out books") == CommandResult {
      stdout: """
        booklet-0-0-1-18446744073709551615.html
        hard 18446744073709551615: page 3, hints 6 and 8, answer 10

        """,
    }
  })
}

test "a booklet that can't be saved is reported, and isn't listed" with scenarios {
  with_tool(() => {
    write_file("books/booklet-1-0-0-7.html/keep.txt", "A folder is in the booklet's place.\n")
    failed = run_command("--booklet 1,0,0 --seed 7 --out books")
    expect failed.exit_code == 1 and failed.stdout == ""
    expect failed.stderr.contains("booklet-1-0-0-7.html") and count_files_containing("<svg") == 0
  })
}

test "a booklet's folder that can't be made is reported" with scenarios {
  with_tool(() => {
    write_file("books", "This is a file.\n")
    failed = run_command("--booklet 1,0,0 --seed 7 --out books")
    expect failed.exit_code == 1 and failed.stdout == "" and failed.stderr.contains("books")
    expect read_file("books") == "This is a file.\n"
  })
}

test "a random booklet can be made again from the options on its cover" with scenarios {
  set_time_limit(120s)
  with_tool(() => {
    first = run_command("--booklet 2,0,0")
    after = first.stdout.cut_text(">--booklet ").1 else panic("the cover has no options")
    expect run_command("--booklet {after.cut('<').0}") == first
  })
}

test "--without saves the sheets that it would print, under their usual names" with scenarios {
  set_time_limit(120s)
  (options, name) = each(
    ("--seed 2 --grade easy --without anvil", "easy-2"),
    ("--seed 7 --grade easy --without anvil", "easy-7"),
    ("--without bathtub --seed 7 --grade hard", "hard-7"),
  )

  with_tool(() => {
    expect run_command("{options} --out sheets")
      == CommandResult { stdout: "{name}-puzzle.svg\n{name}-answer.svg\n" }
    expect read_file("sheets/{name}-puzzle.svg") == run_command(options).stdout
    expect read_file("sheets/{name}-answer.svg") == run_command("{options} --answer").stdout
  })
}

test "--without puts a spare on both sheets, and leaves other sheets alone" with scenarios {
  sheet_options = each("-g easy -s 1", "-g easy -s 1 --answer")
  with_tool(() => {
    usual = run_command(sheet_options)
    spared = run_command("{sheet_options} --without plow").stdout
    expect usual.stdout.contains("a sold farm’s plow") and not usual.stdout.contains("signpost")
    expect spared.contains("a crooked signpost") and not spared.contains("plow")
    expect run_command("{sheet_options} --without anvil") == usual
  })
}

test "both sheets warn that a keepsake was changed" with scenarios {
  (options, opening) = each(("", "The bell of"), ("--answer", "The answer for"))
  with_tool(() => {
    printed = run_command("--seed 2 --grade easy --without anvil {options}").stdout
    expect printed.contains(">{opening} Larkbridge · No. 2 · easy · one keepsake changed<")
  })
}

test "--without is on a booklet's cover, and not in its name or its list" with scenarios {
  set_time_limit(120s)
  with_tool(() => {
    expect run_command("--booklet 2,1,0 --seed 7 --without hoop --out books") == CommandResult {
      stdout: """
        booklet-2-1-0-7.html
        easy 7: page 3, hints 8 and 10, answer 12
        easy 8: page 4, hints 8 and 10, answer 13
        medium 9: page 5, hints 8 and 10, answer 14

        """,
    }

    saved = read_file("books/booklet-2-1-0-7.html") else panic("the booklet wasn't saved")
    expect saved.contains(">--booklet 2,1,0 --seed 7 --without hoop<") and saved.count("hoop") == 1
  })
}

test "leaving the cot out of a saved booklet doesn't bring the anvil" with scenarios {
  with_tool(() => {
    expect run_command("--booklet 1,0,0 --seed 7 --without cot --out books") == CommandResult {
      stdout: "booklet-1-0-0-7.html\neasy 7: page 3, hints 6 and 8, answer 10\n",
    }

    expect count_files_containing("birdcage") == 1 and count_files_containing("anvil") == 0
  })
}

test "--out makes nested folders, and names the sheets by the seed's last value" with scenarios {
  set_time_limit(120s)
  with_tool(() => {
    expect run_command("-s 1 -s 007 -o term/week/sheets")
      == CommandResult { stdout: "medium-7-puzzle.svg\nmedium-7-answer.svg\n" }
    expect read_file("term/week/sheets/medium-7-puzzle.svg") == run_command("-s 7").stdout
    expect read_file("term/week/sheets/medium-7-answer.svg") == run_command("-s 7 -a").stdout
  })
}

test "a booklet's name has its counts without leading zeros" with scenarios {
  set_time_limit(120s)
  options = "--booklet=00,02,0 --seed=5 --without=bathtub"
  with_tool(() => {
    expect run_command("{options} --out=books") == CommandResult {
      stdout: """
        booklet-0-2-0-5.html
        medium 5: page 3, hints 6 and 8, answer 10
        medium 6: page 4, hints 6 and 8, answer 11

        """,
    }

    expect read_file("books/booklet-0-2-0-5.html") == run_command(options).stdout
  })
}
