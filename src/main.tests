// These tests run the real main on a simulated machine.
import server/scenarios {
  CommandResult, count_files_containing, read_file, run_command, start_command, write_file,
}

// Other modules' tests use this too.
pub fn with_tool(scene: fn()) { scenarios.run(main, autostart: false, scene) }

test "it prints a sheet of the grade and seed that were asked for" with scenarios {
  with_tool(() => {
    printed = run_command("--seed 7 --grade easy")
    expect printed.exit_code == 0 and printed.stderr == ""
    expect printed.stdout.starts_with("<svg ") and printed.stdout.ends_with("</svg>\n")
    expect printed.stdout.contains("No. 7 · easy")
    expect run_command("-s 7").stdout.contains("No. 7 · medium")
  })
}

// Reads the puzzle's number from its sheet.
fn number_on(svg: Str) -> Text {
  after = svg.cut_text("No. ").1 else panic("the sheet has no number")
  after.cut('<').0
}

test "a random puzzle can be printed again from the number on its sheet" with scenarios {
  with_tool(() => {
    first = run_command("-g easy")
    expect run_command("-g easy -s {number_on(first.stdout)}") == first
  })
}

test "--answer prints the answer sheet" with scenarios {
  with_tool(() => {
    expect run_command("--answer -g easy -s 7").stdout.contains("the answer to No. 7")
  })
}

test "a reason doesn't let gift I be read as the pronoun" with scenarios {
  set_time_limit(120s)
  with_tool(() => {
    answer = run_command("-g hard -s 7 -a").stdout
    expect answer.contains(">Gift I also fits, but then nobody can follow.<")
    expect answer.contains(">Gifts I and J also fit, but at most one more can follow.<")
  })
}

test "keepsakes wait at the spouts and in the roster, and are gone from the answer" with scenarios {
  with_tool(() => {
    (waiting, poured) = (run_command("-g easy -s 7").stdout, run_command("-g easy -s 7 -a").stdout)
    expect waiting.count("class=\"coat\"") == 6 and waiting.count("class='icon'") == 12
    expect poured.count("class=\"coat\"") == 6 and poured.count("class='icon'") == 0
  })
}

test "a booklet may end on the largest seed" with scenarios {
  set_time_limit(120s)
  with_tool(() => {
    expect run_command("--booklet 0,0,1 --seed 18446744073709551615 --out books") == CommandResult {
      stdout: """
        booklet-0-0-1-18446744073709551615.html
        hard 18446744073709551615: page 3, hints 6 and 8, answer 10

        """,
    }
  })
}

test "a random booklet can be made again from the options on its cover" with scenarios {
  set_time_limit(120s)
  with_tool(() => {
    first = run_command("--booklet 2,0,0")
    after = first.stdout.cut_text(">--booklet ").1 else panic("the cover has no options")
    expect run_command("--booklet {after.cut('<').0}") == first
  })
}

test "--without puts a spare on both sheets, and leaves other sheets alone" with scenarios {
  sheet_options = each("-g easy -s 1", "-g easy -s 1 --answer")
  with_tool(() => {
    usual = run_command(sheet_options)
    spared = run_command("{sheet_options} --without plow").stdout
    expect usual.stdout.contains("a sold farm’s plow") and not usual.stdout.contains("signpost")
    expect spared.contains("a crooked signpost") and not spared.contains("plow")
    expect run_command("{sheet_options} --without anvil") == usual
  })
}

test "both sheets warn that a keepsake was changed" with scenarios {
  (options, opening) = each(("", "The bell of"), ("--answer", "The answer for"))
  with_tool(() => {
    printed = run_command("--seed 2 --grade easy --without anvil {options}").stdout
    expect printed.contains(">{opening} Larkbridge · No. 2 · easy · one keepsake changed<")
  })
}
