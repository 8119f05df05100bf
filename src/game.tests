import ./filing { all_drawers }

// The tests of other modules use these too.
pub fn after_looks(seed: Int, drawers: [Drawer]) -> Game {
  var game = Game.new(seed)
  for drawer in drawers { _ = game.open(drawer) }
  game
}

// These cheat, and so have to be here, where a game's private fields can be read.
pub fn peek(game: Game, drawer: Drawer) -> [Item] { game.workshop.contents(drawer) }

pub fn system_of(game: Game) -> System { game.workshop.system }

pub fn wanted_in(game: Game) -> Item {
  :searching(item) = game.stage else panic("nobody is waiting")
  item
}

pub fn right_drawer_in(game: Game) -> Drawer { game.workshop.system.place(wanted_in(game)) }

// The same game, in which chance will go another way from here on.
pub fn with_other_luck(game: Game, seed: Int) -> Game { Game { ..game, rng: random.new(seed) } }

// A game that has gone the same way so far, in which whatever the player hasn't seen is made anew.
pub fn twin_of(game: Game, edit rng: Rng) -> Game {
  system = game.revealed_system() else filing.rival_of(game.workshop.system, game.opened, edit rng)
  wanted: Item? = if game.stage is :searching(item) { item } else { none }
  restocked = workshop.restocked(game.workshop, system, game.opened, wanted, edit rng)
  Game { ..game, workshop: Frozen.of(restocked), rng: random.new(rng.next()) }
}

// A game in which the first two cabinets have been opened, and the first customer is waiting.
fn at_first_customer(seed: Int) -> Game {
  var game = after_looks(seed, all_drawers[..10])
  game.move_on()
  game
}

test "there are ten looks, and reopening doesn't use one" {
  var game = Game.new(1)
  for drawer in all_drawers[..10] {
    game.move_on()
    expect game.stage is :browsing and game.seen_in(drawer) is none
    expect game.open(drawer) == :looked and game.open(drawer) == :reopened
  }

  expect game.open(all_drawers[10]) == :refused and game.seen_in(all_drawers[10]) is none
  expect game.open(all_drawers[0]) == :reopened and game.score() == 0
}

test "a wrong drawer costs a point once, and the customer keeps waiting" {
  var game = at_first_customer(1)
  wanted = wanted_in(game)
  wrong = game.shut_drawers().filter(drawer => drawer != right_drawer_in(game))[0]
  expect game.open(wrong) == :wrong and game.score() == -1
  expect game.open(wrong) == :reopened and game.open(all_drawers[0]) == :reopened
  game.move_on()
  expect game.score() == -1 and wanted_in(game) == wanted
  expect game.open(right_drawer_in(game)) == :found and game.score() == 2
  expect game.open(game.shut_drawers()[0]) == :refused
}

test "six finds end the day, and only then is the system shown" (seed: Int) {
  var game = at_first_customer(seed)
  for _ in 0..6 {
    expect game.open(right_drawer_in(game)) == :found and game.revealed_system() is none
    game.move_on()
  }

  expect game.stage is :over and game.score() == 18
  expect game.revealed_system() == game.workshop.system
}

test "the day ends early when nothing unseen is left" {
  var game = at_first_customer(1)
  right = right_drawer_in(game)
  for drawer in all_drawers.filter(each => each != right) { _ = game.open(drawer) }
  expect game.open(right) == :found
  game.move_on()
  expect game.stage is :over and game.score() == 3 - 14
}

test "however the drawers are pulled, requests are unseen and the day ends" (seed: Int, play: Int) {
  var game = Game.new(seed), hand = random.new(play), seen = Set<Item>(), points = 0
  while game.stage is not :over {
    drawer = all_drawers[hand.below(25)]
    stage = game.stage
    was_shut = game.seen_in(drawer) is none
    _ = game.open(drawer)
    if game.seen_in(drawer) is some(contents) {
      if stage is :searching(wanted) and was_shut {
        expect not seen.has(wanted)
        points += if contents.has(wanted) { 3 } else { -1 }
      }

      seen.extend(contents)
    }

    expect game.score() == points
    game.move_on()
  }

  expect game.finds == 6 or game.opened.size == 25
}
