fn workshop_for(seed: Int) -> Workshop {
  var rng = random.new(seed)
  Workshop.new(edit rng)
}

fn labels(contents: [Item], feature: Feature) -> Set<Text> {
  Set.of(contents.map(item => "{item.label(feature)}"))
}

test "a drawer's things have its rule in common, and nothing else" (seed: Int) {
  workshop = workshop_for(seed)
  for drawer in filing.all_drawers {
    contents = workshop.contents(drawer)
    expect 4 <= contents.size <= 5
    expect contents.all(item => workshop.system.place(item) == drawer)
    for feature in Feature.all {
      is_in_rule = feature == workshop.system.cabinets_by
        or feature == workshop.system.drawers_by[drawer.cabinet]
      expect (labels(contents, feature).size == 1) == is_in_rule
    }
  }
}

test "no two things in a workshop are alike" (seed: Int) {
  workshop = workshop_for(seed)
  everything = filing.all_drawers.flat_map(drawer => copy workshop.contents(drawer))
  expect everything.size >= 100 and Set.of(everything).size == everything.size
}

// A workshop with this system, which has the same things in the drawers in `kept` and new ones in
// the rest. One of the new ones is `wanted`.
pub fn restocked(
  workshop: Workshop,
  system: System,
  kept: [Drawer],
  wanted: Item?,
  edit rng: Rng,
) -> Workshop {
  var cabinets = copy workshop.cabinets
  for drawer in filing.all_drawers.filter(each => not kept.has(each)) {
    edit contents = cabinets[drawer.cabinet][drawer.row]
    contents = stock(edit rng, system, drawer)
    if wanted is some(item) and system.place(item) == drawer {
      while not contents.has(item) { contents = stock(edit rng, system, drawer) }
    }
  }

  Workshop { system, cabinets }
}
