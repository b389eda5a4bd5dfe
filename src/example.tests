// These check, by the plain model, what the page on how to play says of the example.
import ./model

fn gifts(order: Str) -> List<Gift> { order.bytes.map(letter => village.gifts()[letter - 'A']) }

// The bell after these pours, with its top row first.
fn picture(order: Str) -> Text {
  owners = model.cast(village.mould.blocks(), gifts(order))
  var lines = List<Text>()
  for row in reverse 0..4 {
    var line = ""
    for column in 0..7 {
      line.add(
        owners.get(Block { row, column }).map(at => village.households[at].initial()) else "."
      )
    }

    lines.push(line)
  }

  lines.join("\n")
}

// The letters that have settled in A's mark and in B's.
fn in_the_marks(order: Str) -> Text {
  owners = model.cast(village.mould.blocks(), gifts(order))
  marks
    .map(mark => owners.get(mark.block).map(at => village.households[at].initial()) else ".")
    .join("")
}

test "only C, A, B, D fits" {
  expect model.only_solution(village.mould.blocks(), village.gifts(), marks)
    == model.Solution { order: gifts("CABD"), foresight: 2 }
  expect solution().map(step => step.gift) == gifts("CABD")
}

test "A or B would miss its mark if it went first" {
  expect picture("A").ends_with(".......\nAAAAAAA")
  expect in_the_marks("A") == ".." and in_the_marks("B") == ".."
}

test "D fits first, but then A or C would cover B's mark, and B would miss it" {
  expect in_the_marks("D") == ".."
  expect [in_the_marks("DA"), in_the_marks("DC"), in_the_marks("DB")] == ["AA", "CC", ".."]
}

test "C's last block is a tie, and goes left" {
  expect picture("C").ends_with(".......\n..CCCC.")
  expect trial(0, 2).filled.map(block => block.column) == [4, 3, 5, 2]
}

test "A goes second, and ends up in two pieces" {
  expect [in_the_marks("CA"), in_the_marks("CB"), in_the_marks("CD")] == ["A.", "..", "DD"]
  expect picture("CA").ends_with(".......\n.AAAA..\nAACCCCA")
}

test "B goes third, since D would cover its mark" {
  expect [in_the_marks("CAB"), in_the_marks("CAD")] == ["AB", "AD"]
  expect picture("CABD") == "..DDD..\n.BBDDD.\n.AAAAB.\nAACCCCA"
}
