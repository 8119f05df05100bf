// The carpenter's hidden system, which gives every possible thing one drawer.
import random { Rng }
import ./items { Feature, Item, Value, feature_count, value_count }

// There's a cabinet for each value of one feature, and in it a drawer for each value of another.
pub const side = value_count

// A cabinet's position from the left, or a drawer's from the top.
pub type Slot = Int where 0 <= it < side

pub data Drawer { cabinet: Slot, row: Slot }

Drawer is Ordered

pub fn cabinet_name(cabinet: Slot) -> Str { "ABCDE"[cabinet..cabinet + 1] }

// Such as "B3".
pub fn Drawer.name(self) -> Text { "{cabinet_name(@cabinet)}{@row + 1}" }

const drawer_count = side * side

// Cabinet by cabinet, from the top down.
pub const all_drawers: List<Drawer> =
  List.filled_by(drawer_count, index => Drawer { cabinet: index / side, row: index % side })

pub proof fn no_drawer_is_left_out() {
  claim every drawer: Drawer { all_drawers.has(drawer) }
}

// The order in which he lays out one feature's values.
pub type Order = [Value; side] where every value in 0..value_count { it.has(value) }

const ascending: Order = [0, 1, 2, 3, 4]

pub data System {
  cabinets_by: Feature,
  // For each cabinet.
  drawers_by: [Feature; side],
  // For each feature. He keeps to the same order wherever he sorts by it, which is what lets one
  // cabinet give away another.
  orders: [Order; feature_count],
} where not drawers_by.has(cabinets_by)

// The value that everything in this cabinet has for `cabinets_by`.
pub fn System.cabinet_value(self, cabinet: Slot) -> Value { @orders[Int(@cabinets_by)][cabinet] }

// The value that everything in this drawer has for its cabinet's `drawers_by`.
pub fn System.drawer_value(self, drawer: Drawer) -> Value {
  @orders[Int(@drawers_by[drawer.cabinet])][drawer.row]
}

// Whether the item follows this drawer's rule.
pub spec fn System.puts(self, item: Item, drawer: Drawer) -> Bool {
  outer = Int(@cabinets_by)
  inner = Int(@drawers_by[drawer.cabinet])
  item.values[outer] == @orders[outer][drawer.cabinet]
    and item.values[inner] == @orders[inner][drawer.row]
}

pub fn System.place(self, item: Item) -> Drawer {
  // Everything has a place, and only one.
  claim every drawer: Drawer { @puts(item, drawer) == (drawer == result) }

  cabinet = @slot(item, @cabinets_by)
  Drawer { cabinet, row: @slot(item, @drawers_by[cabinet]) }
}

fn System.slot(self, item: Item, feature: Feature) -> Slot {
  @orders[Int(feature)].find(item.value(feature)) else panic("an order has every value")
}

// What makes a system small enough to learn: three features sort the drawers, none of them in more
// than two cabinets, and at least one is graded. A graded feature runs up or down.
pub spec fn System.is_learnable(self) -> Bool {
  (every feature: Feature { @drawers_by.count(by => by == feature) <= 2 })
    and Feature.all.count(feature => @drawers_by.has(feature)) == 3
    and (any by in @drawers_by { by.is_graded })
    and (every feature: Feature {
      if feature.is_graded { runs_up_or_down(@orders[Int(feature)]) }
    })
}

spec fn runs_up_or_down(order: Order) -> Bool {
  (every slot in 0..side { order[slot] == slot })
    or (every slot in 0..side { order[slot] == 4 - slot })
}

pub fn invent(edit rng: Rng) -> System {
  claim result.is_learnable()

  var features = copy Feature.all
  loop {
    invariant features.size == 5 and is_permutation(features, Feature.all)

    rng.shuffle(edit features)

    // Five cabinets share three ways of sorting drawers, and the last feature is a red herring. An
    // ungraded order takes four looks to learn, so with three of those, ten wouldn't be enough.
    if features[1..4].any(feature => feature.is_graded) { break }
  }

  prove every feature: Feature { features.count(by => by == feature) == 1 }
  prove features[1] != features[2] and features[1] != features[3] and features[2] != features[3]
  prove features[0] != features[1] and features[0] != features[2] and features[0] != features[3]
  var drawers_by = [features[1], features[1], features[2], features[2], features[3]]
  prove every feature: Feature { drawers_by.count(by => by == feature) <= 2 }
  rng.shuffle(edit drawers_by)
  prove every feature: Feature { drawers_by.count(by => by == feature) <= 2 }
  prove every feature: Feature {
    drawers_by.has(feature)
      == (feature == features[1] or feature == features[2] or feature == features[3])
  }

  prove Feature.all.count(feature => drawers_by.has(feature)) == 3
  prove any by in drawers_by { by.is_graded }
  var orders: [Order; feature_count] = [ascending; feature_count]
  for feature in Feature.all { orders[Int(feature)] = invent_order(edit rng, feature) }
  System { cabinets_by: features[0], drawers_by, orders }
}

// A graded feature runs up or down, and any other follows his whim.
fn invent_order(edit rng: Rng, feature: Feature) -> Order {
  claim if feature.is_graded { runs_up_or_down(result) }

  var order: [Value; side] = ascending
  if not feature.is_graded { rng.shuffle(edit order) } else if rng.chance(0.5) { order.reverse() }

  // allow(slow-guard): it checks five numbers, once a game.
  order
}
