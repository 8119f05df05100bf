// The proof that ten looks are enough. None of this is built into the game.
//
// It compares the real workshop with a rival, which stands for any other that the player might
// believe they're in. If the ten drawers hold the same things in both, then both systems put
// everything in the same place, so the player has nothing left to guess.
import ./filing { Drawer, Slot, System, side }
import ./items { Feature, Item }
import ./workshop { Workshop }

// The first five looks open one drawer in each cabinet, each at a different height.
spec fn first_look(cabinet: Slot) -> Drawer { Drawer { cabinet, row: cabinet } }

// Which drawers to open. That depends only on what sorts each cabinet, which the first five show.
spec fn is_worth_a_look(drawers_by: [Feature; side], drawer: Drawer) -> Bool {
  if drawer == first_look(drawer.cabinet) { return true }
  feature = drawers_by[drawer.cabinet]

  // Any row but the middle one tells up from down.
  if feature.is_graded {
    return drawer == Drawer { cabinet: 2, row: 0 }
      and every other in 0..side { other == 2 or drawers_by[other] != feature }
  }

  // In the first cabinet with this order, open each row that's still unknown, except the last.
  (every earlier in 0..side { earlier >= drawer.cabinet or drawers_by[earlier] != feature })
    and drawers_by[drawer.row] != feature
    and any later in 0..side { later > drawer.row and drawers_by[later] != feature }
}

pub proof fn five_looks_show_what_sorts_what(real: Workshop, rival: Workshop) {
  require every cabinet in 0..side {
    real.contents(first_look(cabinet)) == rival.contents(first_look(cabinet))
  }

  claim real.system.cabinets_by == rival.system.cabinets_by
  claim real.system.drawers_by == rival.system.drawers_by
}

pub proof fn ten_looks_at_most(real: Workshop) {
  claim filing.all_drawers.count(drawer => is_worth_a_look(real.system.drawers_by, drawer)) <= 10
}

pub proof fn those_looks_place_everything(real: Workshop, rival: Workshop, item: Item) {
  require every drawer: Drawer {
    if is_worth_a_look(real.system.drawers_by, drawer) {
      real.contents(drawer) == rival.contents(drawer)
    }
  }

  claim real.system.place(item) == rival.system.place(item)

  five_looks_show_what_sorts_what(real, rival)
  (system, other) = (real.system, rival.system)
  home = system.place(item)
  one_look_shows_two_values(real, rival, first_look(home.cabinet))
  rows_settle_the_order(system, other, home.cabinet)

  // The thing's drawer has the same rule in the rival, which has only one place for it.
  prove other.puts(item, home)
}

// An opened drawer shows the value for its cabinet, and for its row.
proof fn one_look_shows_two_values(real: Workshop, rival: Workshop, drawer: Drawer) {
  require real.system.cabinets_by == rival.system.cabinets_by
  require real.system.drawers_by == rival.system.drawers_by
  require real.contents(drawer) == rival.contents(drawer)

  claim real.system.cabinet_value(drawer.cabinet) == rival.system.cabinet_value(drawer.cabinet)
  claim real.system.drawer_value(drawer) == rival.system.drawer_value(drawer)

  prove real.system.puts(real.contents(drawer)[0], drawer)
}

// The rows that were looked at, in all the cabinets that share an order, settle the rest of it.
proof fn rows_settle_the_order(real: System, rival: System, cabinet: Slot) {
  require real.is_learnable() and rival.is_learnable() and real.drawers_by == rival.drawers_by
  require every drawer: Drawer {
    if is_worth_a_look(real.drawers_by, drawer) {
      real.drawer_value(drawer) == rival.drawer_value(drawer)
    }
  }

  claim real.orders[Int(real.drawers_by[cabinet])] == rival.orders[Int(real.drawers_by[cabinet])]

  feature = real.drawers_by[cabinet]
  (order, rival_order) = (real.orders[Int(feature)], rival.orders[Int(feature)])
  prove every row in 0..side {
    if real.drawers_by[row] == feature { order[row] == rival_order[row] }
  } by {
    prove is_worth_a_look(real.drawers_by, first_look(row))
  }

  if feature.is_graded {
    prove if is_worth_a_look(real.drawers_by, Drawer { cabinet: 2, row: 0 }) and cabinet == 2 {
      order[0] == rival_order[0]
    }

    // Up and down differ in every row but the middle one.
    prove any row in 0..side { row != 2 and order[row] == rival_order[row] }
  } else {
    first = real.drawers_by.find(feature) else 0
    prove every row in 0..side {
      if is_worth_a_look(real.drawers_by, Drawer { cabinet: first, row }) {
        order[row] == rival_order[row]
      }
    }

    // At most one row is unknown, and it has the value that's left over.
    prove every row in 0..side {
      every later in row + 1..side {
        order[row] == rival_order[row] or order[later] == rival_order[later]
      }
    }
  }
}
