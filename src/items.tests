test "a thing is named after its material and its use" {
  chisel = Item { values: [3, 4, 2, 0, 1], kind: 0 }
  expect chisel.name() == "chisel"
  expect Feature.all.map(feature => "{chisel.label(feature)}").join(", ")
    == "steel, shaping, 6 in, new, found"
}

// The proof that these run up or down is about positions, and the player only sees the words.
test "lengths read from short to long, and wear from best to worst" {
  inches = Feature.length.labels.filter_map(label => label.trim_suffix(" in").to_int())
  expect inches.size == 5 and inches.is_sorted()
  expect Feature.wear.labels == ["new", "good", "worn", "battered", "broken"]
}

test "things that differ never read the same" (one: Item, other: Item) {
  reads_the_same = one.name() == other.name()
    and Feature.all.all(feature => one.label(feature) == other.label(feature))
  expect reads_the_same == (one == other)
}

test "no name or label is used twice" {
  var words = Set<Text>()
  for by_use in names {
    for by_kind in by_use {
      for name in by_kind { words.add(name) }
    }
  }

  for feature in Feature.all {
    for label in feature.labels { words.add(label) }
  }

  expect words.size == 75 + 25
}
