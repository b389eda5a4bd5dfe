// These tests give the real main command lines that it has to refuse, or to explain.
import server/scenarios { CommandResult, count_files_containing, run_command }
import ./main { with_tool }

// The run ends with an error that has these words, and prints and saves nothing.
fn expect_refused(arguments: Str, words: Str) {
  with_tool(() => {
    refused = run_command(arguments)
    expect refused.exit_code == 2 and refused.stdout == "" and refused.stderr.contains(words)
    expect count_files_containing("<svg") == 0
  })
}

test "a wrong grade, seed or operand is refused" with scenarios {
  expect_refused("--grade fiendish", "--grade")
  expect_refused("--seed {each("-1", "18446744073709551616", "x")}", "--seed")
  expect_refused("x", "operands")
}

test "--answer is refused without a seed, or beside --out" with scenarios {
  expect_refused("--answer", "--answer needs the puzzle's --seed")
  expect_refused("{each("-s 7 -a", "--seed 7 --answer")} --out sheets", "--answer")
}

test "a wrong booklet is refused by name" with scenarios {
  arguments = each(
    "1,1,0 --seed 18446744073709551615",
    "1,1,0 --seed 18446744073709551615 --out books",
    "30,30,1 --seed 7",
    "0,0,0 --out books",
    "1,2",
    "-1,2,3",
    "2,1,1 --seed 7 --grade medium",
    "2,1,1 -g easy --out books",
    "2,1,1 --grade fiendish",
    "2,1,1 -g fiendish",
    "1,0,0 -s 18446744073709551616",
    "1,0,0 --seed 18446744073709551616",
    "2,1,1 --answer",
    "2,1,1 --answer --seed 7 --out books",
  )

  expect_refused("--booklet {arguments}", "--booklet")
}

test "a wrong or repeated --without is refused by name" with scenarios {
  arguments = each(
    "--seed 7 --without piano",
    "--booklet 1,0,0 --seed 7 --without anvil,cot --out books",
    "--seed 7 --grade easy --without anvil --without cot",
    "--without anvil --without=anvil --out sheets",
    "--booklet 1,0,0 --without anvil --without cot --out books",
    "--without piano --without anvil",
    "--without Anvil --out sheets",
    "--without tub",
    "--seed 7 --without tub",
    "--seed 7 --without anvil --without=anvil",
    "--without trowel",
    "--booklet 1,0,0 --seed 7 --without birdcage --out books",
    "--without=",
    "--without",
    "--without --out sheets",
  )

  expect_refused(arguments, "--without")
}

test "a command line with two faults is refused for the first that's checked" with scenarios {
  (arguments, reason) = each(
    ("--help --without anvil --without cot", "--without leaves out one keepsake, so give it once"),
    ("--booklet 1,0,0 -g x -s x", "--booklet needs a --seed from 0 to 2^64 - 1"),
    ("--booklet 1,0,0 -a -g x", "--booklet sets the grades, so leave out --grade"),
    ("--booklet 1,0,0 -a -g easy", "--booklet has the answers too, so leave out --answer"),
    (
      "--booklet 2,0,0 -s {u64.max_value()} -g easy",
      "--booklet sets the grades, so leave out --grade",
    ),
    ("--answer --out sheets", "--answer needs the puzzle's --seed"),
  )

  with_tool(() => {
    expect run_command(arguments)
      == CommandResult { exit_code: 2, stderr: "whose-iron: {reason} (see --help)\n" }
  })
}

test "--without changes no other error, and other options may still be repeated" with scenarios {
  with_tool(() => {
    refused = run_command("--answer --without anvil")
    expect refused.exit_code == 2 and refused.stdout == "" and refused.stderr.contains("--seed")
    expect refused == run_command("--answer")
    expect run_command("-g easy -s 1 -s 7 --without anvil").stdout.contains("No. 7 · easy")
  })
}

test "--help gives the names that --without takes" with scenarios {
  names =
    "anchor, anvil, bathtub, bedstead, bench, cot, gate, helmet, hoop, horseshoe, kettle, key, "
      + "knocker, lantern, pan, plow, pot, pump, shears, skates, sled, stove, weathercock, wheel"
  with_tool(() => {
    expect run_command("--help").stdout.contains("(one of {names})\n")
  })
}
