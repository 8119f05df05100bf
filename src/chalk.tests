// In workshop 7, cabinet A is steel, and from the top down its drawers are gift, found, homemade,
// inherited and bought.
const a1 = Drawer { cabinet: 0, row: 0 }
const a3 = Drawer { cabinet: 0, row: 2 }
const a5 = Drawer { cabinet: 0, row: 4 }

// What the place reads after this is written.
fn Chalk.written(edit self, played: Game, place: Place, feature: Feature, step: i8) -> Text {
  @write(played, place, feature, step)
  @mark(place)?.label() else ""
}

test "where nothing has been seen, a mark begins with its feature's first value" {
  played = game.after_looks(7, [a1])
  place = each(Place.drawer(a3), :top(1))
  step: i8 = each(1, -1)
  var chalk = Chalk.new()
  expect Feature.all.map(feature => chalk.written(played, place, feature, step))
    == ["bone", "fastening", "2 in", "new", "bought"]
}

test "a mark begins with the first thing in the drawer, or in the topmost one that's opened" {
  played = game.after_looks(7, [a5, a3])
  (place, drawer) = each((Place.drawer(a5), a5), (Place.top(0), a3))
  step: i8 = each(1, -1)
  var chalk = Chalk.new()
  for feature in Feature.all {
    expect chalk.written(played, place, feature, step)
      == game.peek(played, drawer)[0].label(feature)
  }
}

test "writing the same feature again steps through its values, and wraps around" {
  played = game.after_looks(7, [a1])
  var chalk = Chalk.new()
  expect List.filled_by(6, _ => chalk.written(played, :drawer(a1), :source, 1))
    == ["gift", "homemade", "inherited", "bought", "found", "gift"]
  expect List.filled_by(3, _ => chalk.written(played, :drawer(a1), :source, -1))
    == ["found", "bought", "inherited"]
}

test "rubbing out takes just the one mark, and the next begins afresh" {
  played = game.after_looks(7, [a1])
  var chalk = Chalk.new()
  for place in [Place.top(0), :drawer(a1), :drawer(a1)] { chalk.write(played, place, :source, 1) }
  chalk.rub_out(:drawer(a1))
  expect chalk.mark(:drawer(a1)) is none and chalk.mark(:top(0))?.label() == "gift"
  expect chalk.written(played, :drawer(a1), :source, 1) == "gift"
}
