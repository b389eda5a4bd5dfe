// These tests read the words and pictures on the sheets that the real main prints.
import server/scenarios { run_command }
import ./main { with_tool }

test "a reason doesn't let gift I be read as the pronoun" with scenarios {
  set_time_limit(120s)
  with_tool(() => {
    answer = run_command("-g hard -s 7 -a").stdout
    expect answer.contains(">Gift I also fits, but then nobody can follow.<")
    expect answer.contains(">Gifts I and J also fit, but at most one more can follow.<")
  })
}

test "keepsakes wait at the spouts and in the roster, and are gone from the answer" with scenarios {
  with_tool(() => {
    (waiting, poured) = (run_command("-g easy -s 7").stdout, run_command("-g easy -s 7 -a").stdout)
    expect waiting.count("class=\"coat\"") == 6 and waiting.count("class='icon'") == 12
    expect poured.count("class=\"coat\"") == 6 and poured.count("class='icon'") == 0
  })
}

test "--without puts a spare on both sheets, and leaves other sheets alone" with scenarios {
  sheet_options = each("-g easy -s 1", "-g easy -s 1 --answer")
  with_tool(() => {
    usual = run_command(sheet_options)
    spared = run_command("{sheet_options} --without plow").stdout
    expect usual.stdout.contains("a sold farm’s plow") and not usual.stdout.contains("signpost")
    expect spared.contains("a crooked signpost") and not spared.contains("plow")
    expect run_command("{sheet_options} --without anvil") == usual
  })
}

test "both sheets warn that a keepsake was changed" with scenarios {
  (options, opening) = each(("", "The bell of"), ("--answer", "The answer for"))
  with_tool(() => {
    printed = run_command("--seed 2 --grade easy --without anvil {options}").stdout
    expect printed.contains(">{opening} Larkbridge · No. 2 · easy · one keepsake changed<")
  })
}
