// A seeded town: its mould, and the households that wait at the spouts.
import random
import ./casting { Gift }
import ./keepsakes { Keepsake, Unwanted, originals }
import ./mould { Mould }

pub data Household { surname: Text, keepsake: Keepsake, spout: Size }

// The households are in the order of their spouts, and their initials run A, B, C from the left.
pub data Town { name: Text, mould: Mould, households: List<Household> }

pub const max_households = 10

pub type HouseholdCount = Int where 6 <= it <= max_households

const surnames: List<List<Text>> = [
  ["Abbot", "Alder", "Ashby", "Amory", "Arkwright", "Applegate"],
  ["Bellamy", "Birch", "Bramble", "Budd", "Barrow", "Bassett"],
  ["Crane", "Cobb", "Chandler", "Croft", "Catchpole", "Clay"],
  ["Dunn", "Draper", "Dimmock", "Dove", "Darby", "Dewhurst"],
  ["Elder", "Eastwick", "Emmet", "Ellery", "Egerton", "Eccles"],
  ["Finch", "Farrow", "Fuller", "Fenn", "Fairweather", "Frost"],
  ["Garland", "Gosling", "Gale", "Glover", "Goodbody", "Grice"],
  ["Hale", "Heron", "Hobday", "Hatch", "Honeywell", "Hurst"],
  ["Inkpen", "Ives", "Ingram", "Ibbot", "Isherwood", "Innes"],
  ["Jessop", "Jolly", "Juniper", "Jarvis", "Judd", "Joiner"],
]

const town_starts: List<Text> = [
  "Alder", "Cinder", "Elm", "Fallow", "Harrow", "Lark", "Marl", "Nether", "Otter", "Rook",
  "Tallow", "Thistle", "Wether", "Willow",
]

const town_ends: List<Text> = ["bridge", "by", "combe", "ford", "mere", "minster", "stow", "wick"]

fn pick(edit rng: random.Rng, words: [Text]) -> Text { words[rng.below(words.size)] }

// Draws moulds and keepsakes until the iron happens to fill the mould exactly. That way a keepsake
// is worth the same on every sheet.
fn choose_iron(edit rng: random.Rng, count: HouseholdCount) -> (Mould, List<Keepsake>) {
  claim every keepsake in result.1 { not keepsake.is_spare }

  loop {
    mould = Mould.choose(edit rng)
    keepsakes = rng.sample(originals, count)
    if mould.columns() >= count and keepsakes.sum(each => each.blocks) == mould.widths.sum() {
      return (mould, keepsakes)
    }
  }
}

pub fn Town.choose(edit rng: random.Rng, count: HouseholdCount) -> Town {
  claim not result.has_spare()

  (mould, keepsakes) = choose_iron(edit rng, count)
  spouts = rng.sample(List.filled_by(mould.columns(), column => column), count).sorted()
  var households = List<Household>()
  for at, keepsake in keepsakes {
    households.push(Household {
      surname: pick(edit rng, surnames[at]),
      keepsake,
      spout: spouts[at],
    })
  }

  start = pick(edit rng, town_starts)
  Town { name: start + pick(edit rng, town_ends), mould, households }
}

pub fn Household.initial(self) -> Str { @surname[..1] }

pub fn Town.gifts(self) -> List<Gift> {
  // Each household pours its own keepsake, down its own spout.
  claim result.size == @households.size
  claim every at, gift in result {
    gift.household == at
      and gift.spout == @households[at].spout
      and gift.size == @households[at].keepsake.blocks
  }

  List.filled_by(@households.size, at => {
    Gift { household: at, spout: @households[at].spout, size: @households[at].keepsake.blocks }
  })
}

pub fn Town.has(self, keepsake: Keepsake) -> Bool {
  @households.any(household => household.keepsake == keepsake)
}

pub fn Town.has_spare(self) -> Bool { @households.any(household => household.keepsake.is_spare) }

// The same town, but whoever had the unwanted keepsake brings a spare.
pub fn Town.without(self, left_out: Unwanted?) -> Town {
  claim if left_out is some(unwanted) { not result.has(unwanted.keepsake()) }

  // The puzzle can't tell the difference.
  claim result.name == @name and result.mould == @mould and result.gifts() == @gifts()
  claim every at, household in result.households { household.surname == @households[at].surname }

  // Nobody else's keepsake changes, and nor does a town that never had it.
  claim every at, household in @households {
    if left_out?.keepsake() != household.keepsake { result.households[at] == household }
  }

  claim if not (left_out is some(unwanted) and @has(unwanted.keepsake())) { result == self }

  // A spare comes in just when a keepsake goes out.
  claim if not @has_spare() {
    result.has_spare() == (left_out is some(unwanted) and @has(unwanted.keepsake()))
  }

  unwanted = left_out else return self
  households =
    @households.map(each => Household { ..each, keepsake: each.keepsake.without(unwanted) })
  Town { ..self, households }
}

test "each household has its own initial, keepsake and spout" (seed: u64, count: HouseholdCount) {
  var rng = random.new(seed)
  town = Town.choose(edit rng, count)
  expect town.households.map(each => each.initial()).join("") == "ABCDEFGHIJ"[..count]
  expect Set.of(town.households.map(each => each.keepsake)).size == count
  expect Set.of(town.households.map(each => each.spout)).size == count
  expect town.households.all(each => each.spout < town.mould.columns())
  expect town.gifts().sum(gift => gift.size) == town.mould.blocks().size
}
