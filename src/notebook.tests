import ./filing { all_drawers }

test "a filter goes through every value and back to any, in either direction" {
  var filter = Filter {}, visited = List<Value?>()
  for _ in 0..6 {
    filter.turn(:wear, 1, first: 3)
    visited.push(filter.value(:wear))
  }

  expect visited == [3, 4, 0, 1, 2, none] and not filter.is_set()
  filter.turn(:wear, -1)
  expect filter == Filter { choices: [none, none, none, Choice { value: 4, first: 0 }, none] }
}

test "the notebook lists just the seen things that have every chosen value" (
  seed: Int,
  drawers: List<Drawer>,
  material: Value,
  wear: Value?,
) {
  played = game.after_looks(seed, drawers)
  seen = entries(played)
  expect Set.of(seen.map(entry => entry.drawer)) == Set.of(played.opened)
  expect seen.size == played.opened.sum(drawer => played.seen_in(drawer)?.size else 0)

  var expected = seen.filter(entry => entry.item.values[0] == material)
  if wear is some(value) { expected.retain(entry => entry.item.values[3] == value) }
  var filter = Filter {}
  filter.turn(:material, 1, first: material)
  if wear is some(value) { filter.turn(:wear, 1, first: value) }
  expect entries(played, filter) == expected
}

test "the page holds all of the cursor's drawer, and is as full as it can be" {
  listed = entries(game.after_looks(1, all_drawers[3..13]))
  cursor = all_drawers[each(0..25)]
  height = each(5, 6, 9, 100)
  page = listed[page_start(listed, cursor, height)..].first_items(height)
  expect page.size == min(height, listed.size)
  expect listed.all(entry => entry.drawer != cursor or page.has(entry))
}
