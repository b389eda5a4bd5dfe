import crc

// A change to a rare name or keepsake may miss the pinned puzzles, and still change printed ones.
test "seeds give the towns that they always have, and these use every name and keepsake" {
  var checksum: u32 = 0, seen = Set<Text>()
  for seed in 0..200 {
    var rng = random.new(u64(seed))
    town = Town.choose(edit rng, 10)
    var line = "{town.name} {town.mould.widths}"
    seen.add(town.name)
    for each in town.households {
      line.add(" {each.surname} {each.spout} {each.keepsake.description} {each.keepsake.blocks}")
      seen.add(each.surname)
      seen.add(each.keepsake.description)
    }

    checksum = crc.crc32(checksum, line)
  }

  expect surnames.all(names => names.all(name => seen.has(name)))
  expect originals.size == 24 and originals.all(keepsake => seen.has(keepsake.description))
  expect town_starts.all(start => town_ends.any(end => seen.has(start + end)))
  expect town_ends.all(end => town_starts.any(start => seen.has(start + end)))
  expect checksum == 3654791555
}

test "with a keepsake left out, each household still has one of its own" (
  seed: u64,
  count: HouseholdCount,
) {
  var rng = random.new(seed)
  town = Town.choose(edit rng, count)
  for unwanted in Unwanted.all {
    spared = town.without(unwanted)
    expect Set.of(spared.households.map(each => each.keepsake)).size == count
    expect not spared.has(unwanted.keepsake()) and spared.gifts() == town.gifts()
    expect (spared == town) == not town.has(unwanted.keepsake())
  }
}
