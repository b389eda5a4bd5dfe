// The things that a town might melt.

pub type Theme = work | childhood | home | love | mischief

// `blocks` is how much iron it has, and `memory` is a clause that follows its noun.
pub table Keepsake | blocks: Size | theme: Theme | noun: Str     | description: Str               | memory: Str {
  key              | 3            | :home        | "key"         | "the key to a house long gone" | "which outlasted its door"
  horseshoe        | 3            | :love        | "horseshoe"   | "a wedding-day horseshoe"      | "which kept its luck for fifty years"
  knocker          | 3            | :mischief    | "knocker"     | "a much-abused door knocker"   | "which every child in town has run from"
  cot              | 4            | :childhood   | "cot"         | "an outgrown cot"              | "where five children learned to sleep"
  skates           | 4            | :love        | "skates"      | "a pair of courting skates"    | "which crossed the river every night one winter"
  shears           | 4            | :work        | "shears"      | "a tailor’s last shears"       | "which cut every wedding coat in town"
  kettle           | 5            | :home        | "kettle"      | "a grandmother’s kettle"       | "which was on before you could knock"
  hoop             | 5            | :childhood   | "hoop"        | "a grown daughter’s hoop"      | "which once rolled all the way to the sea"
  pan              | 5            | :mischief    | "pan"         | "a pan with a famous dent"     | "which settled an argument for good"
  lantern          | 6            | :love        | "lantern"     | "a lantern left in a window"   | "which burned until the boat came home"
  weathercock      | 6            | :mischief    | "weathercock" | "a lying weathercock"          | "which never once told the truth"
  sled             | 6            | :childhood   | "sled"        | "three brothers’ sled"         | "which never learned to stop"
  anvil            | 7            | :work        | "anvil"       | "a late husband’s anvil"       | "which woke the street for forty years"
  pot              | 7            | :home        | "soup pot"    | "a hard winter’s soup pot"     | "which fed the whole lane and asked no names"
  helmet           | 7            | :mischief    | "helmet"      | "a deserter’s helmet"          | "which was happier growing leeks"
  tub              | 8            | :childhood   | "bathtub"     | "a Saturday-night bathtub"     | "which sailed the world without leaving the kitchen"
  wheel            | 8            | :work        | "wheel"       | "the milk cart’s wheel"        | "which squeaked before every sunrise"
  gate             | 9            | :love        | "gate"        | "a garden gate"                | "where goodnight used to take an hour"
  plow             | 9            | :work        | "plow"        | "a sold farm’s plow"           | "which knew every stone on the hill"
  pump             | 10           | :mischief    | "pump"        | "the gossips’ yard pump"       | "which heard everything first"
  bench            | 10           | :love        | "bench"       | "a bench made for two"         | "where the answer was finally yes"
  stove            | 11           | :home        | "stove"       | "a cracked kitchen stove"      | "which had not gone out in a lifetime"
  anchor           | 11           | :work        | "anchor"      | "the old ferry’s anchor"       | "which held through the great flood"
  bedstead         | 12           | :home        | "bedstead"    | "four generations’ bedstead"   | "where they were all born"

  // These are spares, one of each worth. They stand in for a keepsake that's left out, and are
  // the only ones in the worked example.
  trowel           | 3            | :work        | "trowel"      | "a bricklayer’s first trowel"  | "which built half the chimneys in town"
  flatiron         | 4            | :home        | "flatiron"    | "a washday flatiron"           | "which smoothed over most things"
  candlestick      | 5            | :love        | "candlestick" | "a lopsided candlestick"       | "which made a feast of any supper"
  scales           | 6            | :mischief    | "scales"      | "a grocer’s hopeful scales"    | "which always leaned the shop’s way"
  birdcage         | 7            | :mischief    | "birdcage"    | "a rude parrot’s birdcage"     | "where the curate learned new words"
  mailbox          | 8            | :love        | "mailbox"     | "a well-watched mailbox"       | "which kept every valentine a secret"
  signpost         | 9            | :mischief    | "signpost"    | "a crooked signpost"           | "which sent strangers the pretty way"
  sundial          | 10           | :childhood   | "sundial"     | "a schoolyard sundial"         | "which always ran slow before playtime"
  fountain         | 11           | :love        | "fountain"    | "a courtyard fountain"         | "which was told every wish in town"
  strongbox        | 12           | :work        | "strongbox"   | "a banker’s strongbox"         | "which mostly guarded his lunch"
}

// Towns are drawn from these. Any change to the list would change the puzzle that a seed gives.
pub const usual: List<Keepsake> = Keepsake.all[..Int(Keepsake.trowel)]

// The keepsakes that can be left out, by the names that --without takes.
pub table Unwanted | keepsake: Keepsake | spare: Keepsake {
  anchor           | :anchor            | :fountain
  anvil            | :anvil             | :birdcage
  bathtub          | :tub               | :mailbox
  bedstead         | :bedstead          | :strongbox
  bench            | :bench             | :sundial
  cot              | :cot               | :flatiron
  gate             | :gate              | :signpost
  helmet           | :helmet            | :birdcage
  hoop             | :hoop              | :candlestick
  horseshoe        | :horseshoe         | :trowel
  kettle           | :kettle            | :candlestick
  key              | :key               | :trowel
  knocker          | :knocker           | :trowel
  lantern          | :lantern           | :scales
  pan              | :pan               | :candlestick
  plow             | :plow              | :signpost
  pot              | :pot               | :birdcage
  pump             | :pump              | :sundial
  shears           | :shears            | :flatiron
  skates           | :skates            | :flatiron
  sled             | :sled              | :scales
  stove            | :stove             | :fountain
  weathercock      | :weathercock       | :scales
  wheel            | :wheel             | :mailbox
}

// The keepsake that a household brings, once the unwanted one is left out.
pub fn Keepsake.without(self, unwanted: Unwanted) -> Keepsake {
  claim result != unwanted.keepsake
  claim result.blocks == @blocks
  claim if self != unwanted.keepsake { result == self }

  if self == unwanted.keepsake { unwanted.spare } else { self }
}

test "the spec's two keepsakes are worth what it says" {
  expect Keepsake.anvil.blocks == 7 and Keepsake.cot.blocks == 4
}

test "there's one spare of each worth" {
  spares = Keepsake.all.filter(keepsake => not usual.has(keepsake))
  expect spares.map(spare => spare.blocks) == [3, 4, 5, 6, 7, 8, 9, 10, 11, 12]
  expect usual.all(keepsake => 3 <= keepsake.blocks <= 12)
}

test "each usual keepsake is left out by its own name, and a spare stands in" {
  expect Set.of(Unwanted.all.map(unwanted => unwanted.keepsake)) == Set.of(usual)
  for unwanted in Unwanted.all {
    expect unwanted.keepsake.noun.ends_with(unwanted.name)
    expect not usual.has(unwanted.spare) and unwanted.spare.blocks == unwanted.keepsake.blocks
  }
}

test "no keepsake's words name another that could be left out" {
  for keepsake in Keepsake.all {
    words = "{keepsake.noun} {keepsake.description} {keepsake.memory}"
    for other in Unwanted.all.filter(unwanted => unwanted.keepsake != keepsake) {
      expect not words.contains(other.name)
    }
  }
}
