// Nothing can be foretold without working out the system. The seeds are fixed, so these tests give
// the same counts on every run.
import random
import ./filing { all_drawers }
import ./game { Game }
import ./items { Feature }

// Each of `choices` outcomes came up, between half and one and a half times its fair share.
fn expect_even<T: Key + Copy>(outcomes: [T], choices: Int) {
  var counts = Map<T, Int>()
  for outcome in outcomes { counts.increment(outcome) }
  expect counts.size == choices
  for _, count in counts {
    expect outcomes.size <= 2 * count * choices <= 3 * outcomes.size
  }
}

// Calls a customer and serves them. Returns how many shut drawers came before the right one.
fn serve_next(edit played: Game) -> Int {
  played.move_on()
  home = game.right_drawer_in(played)
  position = all_drawers.count(drawer => drawer < home and not played.opened.has(drawer))
  expect played.open(home) == :found
  position
}

test "whatever the player has seen, the next request is as likely in one shut drawer as another" {
  var played = game.after_looks(each(1, 2), all_drawers[5..15])
  for served in 0..6 {
    positions = List.filled_by(1500, seed => {
      var retold = game.with_other_luck(played, seed)
      serve_next(edit retold)
    })

    expect_even(positions, 15 - served)
    _ = serve_next(edit played)
  }
}

test "where one request was says nothing about where the next will be" {
  days = List.filled_by(3000, seed => {
    var played = game.after_looks(seed, all_drawers[5..15])
    List.filled_by(6, _ => serve_next(edit played))
  })

  for served in 0..6 { expect_even(days.map(day => day[served]), 15 - served) }
  for served in 1..6 {
    pairs = Set.of(days.map(day => (day[served - 1], day[served])))
    expect pairs.size == (16 - served) * (15 - served)
  }
}

test "no part of the system is the same from game to game, or leans one way" {
  systems = List.filled_by(3000, seed => {
    var rng = random.new(seed)
    filing.invent(edit rng)
  })

  expect_even(systems.map(system => system.cabinets_by), 5)
  for slot in 0..5 {
    expect_even(systems.map(system => system.drawers_by[slot]), 5)
    for feature in Feature.all {
      choices = if not feature.is_graded { 5 } else if slot == 2 { 1 } else { 2 }
      expect_even(systems.map(system => system.orders[Int(feature)][slot]), choices)
    }
  }

  // Any of the five cabinets can be the odd one, and the others pair up in any of three ways.
  expect_even(systems.map(system => system.drawers_by.map(by => system.drawers_by.find(by))), 15)
}
