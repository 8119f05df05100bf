fn system_for(seed: Int) -> System {
  var rng = random.new(seed)
  invent(edit rng)
}

test "cabinets by material, and drawers by length in one and by use in another" {
  system = System {
    cabinets_by: :material,
    drawers_by: [:length, :purpose, :length, :purpose, :wear],
    orders: [[3, 1, 0, 4, 2], [2, 0, 4, 1, 3], [4, 3, 2, 1, 0], [0, 1, 2, 3, 4], [0, 1, 2, 3, 4]],
  }

  steel_chisel_9_in = Item { values: [3, 4, 3, 0, 0], kind: 0 }
  brass_hammer_9_in = Item { values: [1, 4, 3, 0, 0], kind: 2 }
  expect system.place(steel_chisel_9_in) == Drawer { cabinet: 0, row: 1 }
  expect system.place(brass_hammer_9_in) == Drawer { cabinet: 1, row: 2 }
}

test "drawers are sorted in three ways, and graded features run up or down" (seed: Int) {
  system = system_for(seed)
  expect Set.of(system.drawers_by).size == 3
  expect system.drawers_by.any(feature => feature.is_graded)
  for feature in [Feature.length, :wear] {
    order = system.orders[Int(feature)]
    expect order.is_sorted() or order.reversed().is_sorted()
  }
}

test "games have different systems, and any feature can sort the cabinets" {
  systems = List.filled_by(100, seed => system_for(seed))
  expect systems.all(system => systems.count(other => other == system) == 1)
  expect Set.of(systems.map(system => system.cabinets_by)).size == 5
}

// Another system that he could have invented, which has the same rules for the drawers in `kept`.
pub fn rival_of(system: System, kept: [Drawer], edit rng: Rng) -> System {
  var rival = copy system
  for _ in 0..50 {
    fresh = invent(edit rng)
    var changed = copy rival
    match rng.below(3) {
      0 => changed = fresh
      1 => {
        feature = rng.below(feature_count)
        changed.orders[feature] = fresh.orders[feature]
      }
      else => {
        var drawers_by = rival.drawers_by
        drawers_by.swap(rng.below(side), rng.below(side))
        changed = System { ..rival, drawers_by }
      }
    }

    if kept.all(drawer => changed.rule(drawer) == system.rule(drawer)) { rival = changed }
  }

  rival
}

fn System.rule(self, drawer: Drawer) -> ((Feature, Value), (Feature, Value)) {
  (
    (@cabinets_by, @cabinet_value(drawer.cabinet)),
    (@drawers_by[drawer.cabinet], @drawer_value(drawer)),
  )
}
