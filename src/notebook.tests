// The notebook: what it lists, which page it shows, and how that's drawn.
import ./filing { all_drawers }
import ./testing/player { sit_down }
import ./testing/screen { read_cells }

test "the notebook lists just the seen things that have every chosen value" (
  seed: Int,
  drawers: List<Drawer>,
  material: Value,
  wear: Value?,
) {
  played = game.after_looks(seed, drawers)
  seen = entries(played)
  expect Set.of(seen.map(entry => entry.drawer)) == Set.of(played.opened)
  expect seen.size == played.opened.sum(drawer => played.seen_in(drawer)?.size else 0)

  var expected = seen.filter(entry => entry.item.values[0] == material)
  if wear is some(value) { expected.retain(entry => entry.item.values[3] == value) }
  var filter = Filter {}
  filter.turn(:material, 1, first: material)
  if wear is some(value) { filter.turn(:wear, 1, first: value) }
  expect entries(played, filter) == expected
}

test "the page holds all of the cursor's drawer, and is as full as it can be" {
  listed = entries(game.after_looks(1, all_drawers[3..13]))
  cursor = all_drawers[each(0..25)]
  height = each(5, 6, 9, 100)
  page = listed[page_start(listed, cursor, height)..].first_items(height)
  expect page.size == min(height, listed.size)
  expect listed.all(entry => entry.drawer != cursor or page.has(entry))
}

test "an opened drawer's things are listed with all their features" {
  var player = sit_down()
  lines = player.press("\r").lines().map(line => line.words().list().join(" "))
  seen = entries(player.now().game)
  for index, entry in seen {
    place = if index == 0 { "▶ A1" } else if index == seen.size - 1 { "└" } else { "│" }
    labels = Feature.all.map(feature => "{entry.item.label(feature)}").join(" ")
    expect lines.has("{place} {entry.item.name()} {labels}")
  }
}

test "a drawer that's cut by the edge of the notebook's page doesn't look whole" {
  var player = sit_down(7, size: (80, 22))
  player.take_ten_looks()

  // Around B1 there's room for just one thing from A5, and two from B2.
  rows = player.pull(all_drawers[5]).lines()[14..21].map(row => "{row}")
  expect not rows[6].contains("└")
  expect rows[0].starts_with(" ↑ A5") and rows[6].starts_with(" ↓  │")
}

test "in the notebook, two values of a feature have the same color only if they're the same" {
  var player = sit_down(size: (80, 70))
  for drawer in all_drawers[5..15] { _ = player.pull(drawer) }
  screen = player.screen_after("")
  seen = entries(player.now().game)
  for index, feature in Feature.all {
    colors =
      List.filled_by(seen.size, row => read_cells(screen, 22 + 11 * index, 18 + row, 1).1.color)
    for one in 0..seen.size {
      for other in 0..one {
        is_same_value = seen[one].item.value(feature) == seen[other].item.value(feature)
        expect (colors[one] == colors[other]) == is_same_value
      }
    }
  }
}
