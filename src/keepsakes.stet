// The things that a town might melt.

pub type Theme = work | childhood | home | love | mischief

// `blocks` is how much iron it has, and `memory` is a clause that follows its noun. There's one
// spare of each worth, which stands in for a keepsake that's left out. The worked example has
// only spares.
pub table Keepsake | is_spare: Bool | blocks: Size | theme: Theme | noun: Str | description: Str
    | memory: Str {
  key         | false | 3  | :home      | "key"         | "the key to a house long gone" | "which outlasted its door"
  horseshoe   | false | 3  | :love      | "horseshoe"   | "a wedding-day horseshoe"      | "which kept its luck for fifty years"
  knocker     | false | 3  | :mischief  | "knocker"     | "a much-abused door knocker"   | "which every child in town has run from"
  cot         | false | 4  | :childhood | "cot"         | "an outgrown cot"              | "where five children learned to sleep"
  skates      | false | 4  | :love      | "skates"      | "a pair of courting skates"    | "which crossed the river every night one winter"
  shears      | false | 4  | :work      | "shears"      | "a tailor’s last shears"       | "which cut every wedding coat in town"
  kettle      | false | 5  | :home      | "kettle"      | "a grandmother’s kettle"       | "which was on before you could knock"
  hoop        | false | 5  | :childhood | "hoop"        | "a grown daughter’s hoop"      | "which once rolled all the way to the sea"
  pan         | false | 5  | :mischief  | "pan"         | "a pan with a famous dent"     | "which settled an argument for good"
  lantern     | false | 6  | :love      | "lantern"     | "a lantern left in a window"   | "which burned until the boat came home"
  weathercock | false | 6  | :mischief  | "weathercock" | "a lying weathercock"          | "which never once told the truth"
  sled        | false | 6  | :childhood | "sled"        | "three brothers’ sled"         | "which never learned to stop"
  anvil       | false | 7  | :work      | "anvil"       | "a late husband’s anvil"       | "which woke the street for forty years"
  pot         | false | 7  | :home      | "soup pot"    | "a hard winter’s soup pot"     | "which fed the whole lane and asked no names"
  helmet      | false | 7  | :mischief  | "helmet"      | "a deserter’s helmet"          | "which was happier growing leeks"
  bathtub     | false | 8  | :childhood | "bathtub"     | "a Saturday-night bathtub"     | "which sailed the world without leaving the kitchen"
  wheel       | false | 8  | :work      | "wheel"       | "the milk cart’s wheel"        | "which squeaked before every sunrise"
  gate        | false | 9  | :love      | "gate"        | "a garden gate"                | "where goodnight used to take an hour"
  plow        | false | 9  | :work      | "plow"        | "a sold farm’s plow"           | "which knew every stone on the hill"
  pump        | false | 10 | :mischief  | "pump"        | "the gossips’ yard pump"       | "which heard everything first"
  bench       | false | 10 | :love      | "bench"       | "a bench made for two"         | "where the answer was finally yes"
  stove       | false | 11 | :home      | "stove"       | "a cracked kitchen stove"      | "which had not gone out in a lifetime"
  anchor      | false | 11 | :work      | "anchor"      | "the old ferry’s anchor"       | "which held through the great flood"
  bedstead    | false | 12 | :home      | "bedstead"    | "four generations’ bedstead"   | "where they were all born"

  trowel      | true  | 3  | :work      | "trowel"      | "a bricklayer’s first trowel"  | "which built half the chimneys in town"
  flatiron    | true  | 4  | :home      | "flatiron"    | "a washday flatiron"           | "which smoothed over most things"
  candlestick | true  | 5  | :love      | "candlestick" | "a lopsided candlestick"       | "which made a feast of any supper"
  scales      | true  | 6  | :mischief  | "scales"      | "a grocer’s hopeful scales"    | "which always leaned the shop’s way"
  birdcage    | true  | 7  | :mischief  | "birdcage"    | "a rude parrot’s birdcage"     | "where the curate learned new words"
  mailbox     | true  | 8  | :love      | "mailbox"     | "a well-watched mailbox"       | "which kept every valentine a secret"
  signpost    | true  | 9  | :mischief  | "signpost"    | "a crooked signpost"           | "which sent strangers the pretty way"
  sundial     | true  | 10 | :childhood | "sundial"     | "a schoolyard sundial"         | "which always ran slow before playtime"
  fountain    | true  | 11 | :love      | "fountain"    | "a courtyard fountain"         | "which was told every wish in town"
  strongbox   | true  | 12 | :work      | "strongbox"   | "a banker’s strongbox"         | "which mostly guarded his lunch"
}

// Towns are drawn from these. Any change to them, or to their order, would change the puzzle that a
// seed gives.
pub const originals: List<Keepsake> = Keepsake.all.filter(keepsake => not keepsake.is_spare)

// The names that --without takes. They're those of the originals, but --help and the error for a
// wrong name list a type's cases as they come, and so these are in alphabetical order.
pub type Unwanted =
  | anchor
  | anvil
  | bathtub
  | bedstead
  | bench
  | cot
  | gate
  | helmet
  | hoop
  | horseshoe
  | kettle
  | key
  | knocker
  | lantern
  | pan
  | plow
  | pot
  | pump
  | shears
  | skates
  | sled
  | stove
  | weathercock
  | wheel

pub fn Unwanted.keepsake(self) -> Keepsake {
  claim never panics

  Keepsake.from_name(@name) else panic("a keepsake has this name")
}

// The spare of the same worth.
pub fn Keepsake.spare(self) -> Keepsake {
  claim never panics

  Keepsake.all.first_where(other => other.is_spare and other.blocks == @blocks)
    else panic("there's a spare of each worth")
}

// The keepsake that a household brings, once the unwanted one is left out.
pub fn Keepsake.without(self, unwanted: Unwanted) -> Keepsake {
  claim result != unwanted.keepsake()
  claim result.blocks == @blocks
  claim if self != unwanted.keepsake() { result == self }

  if self == unwanted.keepsake() { @spare() } else { self }
}

test "the spec's two keepsakes are worth what it says" {
  expect Keepsake.anvil.blocks == 7 and Keepsake.cot.blocks == 4
}

test "there's one spare of each worth" {
  spares = Keepsake.all.filter(keepsake => keepsake.is_spare)
  expect spares.map(spare => spare.blocks) == [3, 4, 5, 6, 7, 8, 9, 10, 11, 12]
  expect originals.all(keepsake => 3 <= keepsake.blocks <= 12)
}

test "each original keepsake is left out by its own name, and a spare stands in" {
  expect Set.of(Unwanted.all.map(unwanted => unwanted.keepsake())) == Set.of(originals)
  for unwanted in Unwanted.all {
    expect unwanted.keepsake().noun.ends_with(unwanted.name)
    expect unwanted.keepsake().spare().is_spare
      and unwanted.keepsake().spare().blocks == unwanted.keepsake().blocks
  }
}

test "no keepsake's words name another that could be left out" {
  for keepsake in Keepsake.all {
    words = "{keepsake.noun} {keepsake.description} {keepsake.memory}"
    for other in Unwanted.all.filter(unwanted => unwanted.keepsake() != keepsake) {
      expect not words.contains(other.name)
    }
  }
}
