// A careful player, who knows only what the letter says and what the opened drawers show. That they
// never open a wrong drawer shows that every game can be won by reasoning.
import ./filing { Drawer, Slot, all_drawers }
import ./game { Game }
import ./items { Feature, Item, Value }

// The value that all the things in a drawer are seen to have, if they agree.
fn shared_value(played: Game, drawer: Drawer, feature: Feature) -> Value? {
  contents = try played.seen_in(drawer)
  value = contents[0].value(feature)
  if contents.all(item => item.value(feature) == value) { value } else { none }
}

fn only<T: Copy>(choices: [T]) -> T {
  [choice] = choices else panic("the evidence leaves {choices.size} choices")
  choice
}

// The first five looks open one drawer in each cabinet, each at a different height.
fn first_look(cabinet: Slot) -> Drawer { Drawer { cabinet, row: cabinet } }

fn cabinets_by(played: Game) -> Feature {
  only(Feature.all.filter(feature => {
    played.opened.all(drawer => shared_value(played, drawer, feature) is not none)
  }))
}

fn drawers_by(played: Game, cabinet: Slot) -> Feature {
  outer = cabinets_by(played)
  only(Feature.all.filter(feature => {
    feature != outer and shared_value(played, first_look(cabinet), feature) is not none
  }))
}

// The value in each row, as far as it's been seen in any cabinet that's sorted by this feature.
fn seen_order(played: Game, feature: Feature) -> [Value?; 5] {
  var order: [Value?; 5] = [none; 5]
  for drawer in played.opened {
    if drawers_by(played, drawer.cabinet) == feature {
      order[drawer.row] = shared_value(played, drawer, feature)
    }
  }

  order
}

// The row for a value, if the evidence leaves only one.
fn deduce_row(played: Game, feature: Feature, value: Value) -> Slot? {
  order = seen_order(played, feature)
  if order.find(value) is some(row) { return row }
  if feature.is_graded {
    row = try [0, 1, 3, 4].first_where(each => order[each] is not none)
    return if order[row] == row { value } else { 4 - value }
  }

  if order.count(known => known is none) == 1 {
    order.find(none) else panic("it's there")
  } else {
    none
  }
}

// A drawer that tells something new, or any shut one once there's nothing left to learn.
fn next_look(played: Game) -> Drawer {
  shut = all_drawers.filter(drawer => not played.opened.has(drawer))
  for drawer in shut {
    feature = drawers_by(played, drawer.cabinet)
    is_solved = [0, 1, 2, 3, 4].all(value => deduce_row(played, feature, value) is not none)
    if not is_solved and seen_order(played, feature)[drawer.row] is none { return drawer }
  }

  shut[0]
}

fn deduce_drawer(played: Game, item: Item) -> Drawer {
  outer = cabinets_by(played)
  cabinet = only([0, 1, 2, 3, 4].filter(each => {
    shared_value(played, first_look(each), outer) == item.value(outer)
  }))

  inner = drawers_by(played, cabinet)
  row = deduce_row(played, inner, item.value(inner)) else panic("the apprentice has to guess")
  Drawer { cabinet, row }
}

fn expect_perfect_game(seed: Int) {
  var played = Game.new(seed)
  for cabinet in 0..5 { expect played.open(first_look(cabinet)) == :looked }
  for _ in 0..5 { expect played.open(next_look(played)) == :looked }

  // Every order is known now, and not just the parts that these customers will ask about.
  for cabinet in 0..5 {
    feature = drawers_by(played, cabinet)
    for value in 0..5 { expect deduce_row(played, feature, value) is not none }
  }

  played.move_on()
  while played.stage is :searching(wanted) {
    expect played.open(deduce_drawer(played, wanted)) == :found
    played.move_on()
  }

  expect played.stage is :over and played.score() == 18
}

test "ten well-chosen looks win a perfect score in any workshop" (seed: Int) {
  expect_perfect_game(seed)
}

test "ten well-chosen looks win a perfect score in the first 500 workshops" {
  for seed in 1..=500 { expect_perfect_game(seed) }
}
