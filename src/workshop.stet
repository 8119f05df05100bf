// The cabinets, stocked according to a system.
import random { Rng }
import ./filing { Drawer, System, side }
import ./items { Feature, Item, feature_count, kind_count, value_count }

// Whichever thing a customer asks for, three others show the same rule.
const min_contents = 4
pub const max_contents = 5

pub type Workshop { pub readonly system: System, cabinets: List<List<List<Item>>> }
  claim @system.is_learnable()
  claim @cabinets.size == side and every cabinet in @cabinets { cabinet.size == side }
  claim every cabinet in 0..side {
    every row in 0..side {
      is_well_stocked(@system, Drawer { cabinet, row }, @cabinets[cabinet][row])
    }
  }

// The drawer has at least four different things, and they all belong there. They agree in no
// feature but the two of its rule.
pub spec fn is_well_stocked(system: System, drawer: Drawer, contents: [Item]) -> Bool {
  contents.size >= 4
    and (every item in contents { system.puts(item, drawer) })
    and (every later in 0..contents.size {
      every earlier in 0..later { contents[earlier] != contents[later] }
    })
    and (every feature: Feature {
      is_shared(contents, feature)
        == (feature == system.cabinets_by or feature == system.drawers_by[drawer.cabinet])
    })
}

pub spec fn is_shared(contents: [Item], feature: Feature) -> Bool {
  every item in contents {
    item.values[Int(feature)] == contents[0].values[Int(feature)]
  }
}

pub fn Workshop.new(edit rng: Rng) -> Workshop {
  system = filing.invent(edit rng)
  var cabinets = List<List<List<Item>>>()
  for cabinet in 0..side {
    var drawers = List<List<Item>>()
    for row in 0..side {
      drawers.push(stock(edit rng, system, Drawer { cabinet, row }))
    }

    cabinets.push(drawers)
  }

  Workshop { system, cabinets }
}

pub fn Workshop.contents(self, drawer: Drawer) -> [Item] {
  claim is_well_stocked(@system, drawer, result)

  @cabinets[drawer.cabinet][drawer.row]
}

fn stock(edit rng: Rng, system: System, drawer: Drawer) -> List<Item> {
  claim is_well_stocked(system, drawer, result)

  size = rng.between(min_contents, max_contents)
  loop {
    var contents = List<Item>()
    while contents.size < size { contents.push_unique(make_item(edit rng, system, drawer)) }

    // If they shared a third feature by chance, the drawer would suggest a rule that isn't there.
    if Feature.all.count(feature => all_share(contents, feature)) == 2 { return contents }
  }
}

fn all_share(contents: [Item], feature: Feature) -> Bool {
  contents.all(item => item.value(feature) == contents[0].value(feature))
}

// The drawer fixes two features, and the rest are left to chance.
fn make_item(edit rng: Rng, system: System, drawer: Drawer) -> Item {
  claim system.puts(result, drawer)

  var item = Item { values: [0; feature_count], kind: rng.below(kind_count) }
  for edit value in item.values { value = rng.below(value_count) }
  item.values[Int(system.cabinets_by)] = system.cabinet_value(drawer.cabinet)
  item.values[Int(system.drawers_by[drawer.cabinet])] = system.drawer_value(drawer)
  item
}
