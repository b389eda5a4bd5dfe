// These tests run the real main on a simulated machine.
import server/scenarios { CommandResult, run_command }

// The tests of the command line, the output and the sheets use this too.
pub fn with_tool(scene: fn()) { scenarios.run(main, autostart: false, scene) }

// Reads the puzzle's number from its sheet.
fn number_on(svg: Str) -> Text {
  after = svg.cut_text("No. ").1 else panic("the sheet has no number")
  after.cut('<').0
}

test "it prints a sheet of the grade and seed that were asked for" with scenarios {
  with_tool(() => {
    printed = run_command("--seed 7 --grade easy")
    expect printed.exit_code == 0 and printed.stderr == ""
    expect printed.stdout.starts_with("<svg ") and printed.stdout.ends_with("</svg>\n")
    expect printed.stdout.contains("No. 7 · easy")
    expect run_command("-s 7").stdout.contains("No. 7 · medium")
  })
}

test "a random puzzle can be printed again from the number on its sheet" with scenarios {
  with_tool(() => {
    first = run_command("-g easy")
    expect run_command("-g easy -s {number_on(first.stdout)}") == first
  })
}

test "--answer prints the answer sheet" with scenarios {
  with_tool(() => {
    expect run_command("--answer -g easy -s 7").stdout.contains("the answer to No. 7")
  })
}

test "a booklet may end on the largest seed" with scenarios {
  set_time_limit(120s)
  with_tool(() => {
    expect run_command("--booklet 0,0,1 --seed 18446744073709551615 --out books") == CommandResult {
      stdout: """
        booklet-0-0-1-18446744073709551615.html
        hard 18446744073709551615: page 3, hints 6 and 8, answer 10

        """,
    }
  })
}

test "a random booklet can be made again from the options on its cover" with scenarios {
  set_time_limit(120s)
  with_tool(() => {
    first = run_command("--booklet 2,0,0")
    after = first.stdout.cut_text(">--booklet ").1 else panic("the cover has no options")
    expect run_command("--booklet {after.cut('<').0}") == first
  })
}
