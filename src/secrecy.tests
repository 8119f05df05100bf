// The screen gives nothing away. At each step of a game it's compared, colors and all, with that of
// a twin: a game with another number, in which everything that hasn't been seen is made anew.
import random { Rng }
import extra/tui { Frame, Run }
import ./app
import ./filing { all_drawers }
import ./testing/player { Player, down, left, resume, right, sit_down, up }
import ./testing/setups { moments_of_day }

// The number also picks the first of the 11 customers, so a twin's differs by a multiple of 11.
const number_gap = 1100

const keys_that_open_nothing = [up, down, left, right, "m", "u", "l", "w", "s", "M", "W", "x"]
const chalk_keys = ["m", "u", "l", "w", "s", "M", "U", "L", "W", "S", "x"]

fn without_number(screen: Frame, number: Int) -> List<List<Run>> {
  screen.runs().map(line => {
    line.map(run => Run { ..run, text: run.text.replace("No. {number}", "No.") })
  })
}

// Returns whether the request is in another drawer in the twin.
fn expect_same_as_twin(edit player: Player, size: (Int, Int), edit rng: Rng) -> Bool {
  number = player.now().workshop_number
  var twin = sit_down(size: size)
  twin.state = app.twin_of(player.state, number + number_gap, edit rng)
  key = keys_that_open_nothing[rng.below(keys_that_open_nothing.size)]
  for keys in ["", key] {
    expect without_number(player.screen_after(keys), number)
      == without_number(twin.screen_after(keys), number + number_gap)
  }

  player.now().game.stage is :searching(_) and player.right_drawer() != twin.right_drawer()
}

// Pulls a drawer that won't open, in the game and in its twin, and compares what each then shows.
fn expect_same_refusal(edit player: Player, size: (Int, Int), edit rng: Rng) {
  shut = all_drawers.filter(drawer => not player.now().game.opened.has(drawer))
  drawer = rng.choice(shut) else return
  number = player.now().workshop_number
  var twin = sit_down(size: size)
  twin.state = app.twin_of(player.state, number + number_gap, edit rng)
  expect player.pull(drawer).contains("{drawer.name()} stays shut")
  _ = twin.pull(drawer)
  expect without_number(player.screen_after(""), number)
    == without_number(twin.screen_after(""), number + number_gap)
}

// Writes on a few places, in the game and in its twin, and compares the screens after each key.
fn expect_same_chalking(edit player: Player, size: (Int, Int), edit rng: Rng) {
  number = player.now().workshop_number
  var twin = sit_down(size: size)
  twin.state = app.twin_of(player.state, number + number_gap, edit rng)
  _ = player.press("k")
  _ = twin.press("k")
  for _ in 0..3 {
    way = player.way_to((rng.below(5), rng.between(-1, 4)))
    key = chalk_keys[rng.below(chalk_keys.size)]
    for keys in ["{way}{key}", "{key}"] {
      expect without_number(player.screen_after(keys), number)
        == without_number(twin.screen_after(keys), number + number_gap)
    }
  }

  _ = player.press("k")
}

// Takes a few steps in the game and in its twin, and then takes back more than that. The game
// mustn't have any step to take back yet, since a twin doesn't.
fn expect_same_taking_back(edit player: Player, edit rng: Rng) {
  number = player.now().workshop_number
  var twin = sit_down()
  twin.state = app.twin_of(player.state, number + number_gap, edit rng)
  for keys in ["m", "\r", "k", "{right}s", "k", "z", "z", "z", "z", "z", "z"] {
    expect without_number(player.screen_after(keys), number)
      == without_number(twin.screen_after(keys), number + number_gap)
  }
}

// Plays a whole game, and returns how often the request was in another drawer in the twin.
fn expect_secret_game(seed: Int, uses_chalk: Bool = false) -> Int {
  size = if seed % 2 == 0 { (80, 24) } else { (100, 40) }
  var player = sit_down(1000 + seed, size), rng = random.stream(seed, 1), moved_requests = 0

  // Looks that are side by side leave the most unknown. The eleventh is refused.
  for drawer in all_drawers[seed..seed + 11] {
    if uses_chalk { expect_same_chalking(edit player, size, edit rng) }
    _ = expect_same_as_twin(edit player, size, edit rng)
    _ = player.pull(drawer)
  }

  loop {
    if uses_chalk and player.now().game.stage is not :over {
      expect_same_chalking(edit player, size, edit rng)
    }

    if expect_same_as_twin(edit player, size, edit rng) { moved_requests += 1 }
    if player.now().game.stage is not :searching(_) {
      expect_same_refusal(edit player, size, edit rng)
    }

    match player.now().game.stage {
      :browsing | :served(_) => _ = player.press("c")
      :searching(_) if rng.chance(0.5) => _ = player.pull(all_drawers[rng.below(25)])
      :searching(_) => _ = player.pull(player.right_drawer())
      :over => return moved_requests
    }
  }
}

test "the screen depends only on what the player has seen" {
  var moved_requests = 0
  for seed in 0..15 { moved_requests += expect_secret_game(seed) }

  // Otherwise a screen that pointed to the right drawer would look the same in both.
  expect moved_requests >= 10
}

test "marks and flags depend only on what the player has seen" {
  _ = expect_secret_game(each(0, 5, 9, 14), uses_chalk: true)
}

test "what z shows depends only on what the player has seen" {
  seed = each(0, 7)
  var player = sit_down(1000 + seed), rng = random.stream(seed, 1)
  for drawer in all_drawers[seed..seed + 10] {
    _ = player.pull(drawer)
    expect_same_taking_back(edit player, edit rng)
  }

  for _ in 0..6 {
    _ = player.press("c")
    shut = all_drawers.filter(drawer => not player.now().game.opened.has(drawer))
    _ = player.pull(shut[rng.below(shut.size)])
    expect_same_taking_back(edit player, edit rng)
    if player.now().game.stage is :searching(_) { _ = player.pull(player.right_drawer()) }
  }
}

test "a question depends only on what the player has seen" {
  var rng = random.new(1), moved_requests = 0
  moments = moments_of_day(1006) + moments_of_day(1007)
  for moment in moments.filter(each => not each.is_reading_letter) {
    number = moment.now().workshop_number
    var player = resume(moment)
    if moment.now().is_holding_chalk() { _ = player.press("k") }

    // The drawer that holds the request is asked about like any other.
    if moment.now().game.stage is :searching(_) { player.walk_to(player.right_drawer().name()) }

    var twin = resume(app.twin_of(player.state, number + number_gap, edit rng))
    for keys in ["q", "n", "?\r\r"] {
      expect without_number(player.screen_after(keys), number)
        == without_number(twin.screen_after(keys), number + number_gap)
    }

    if moment.now().game.stage is :searching(_) and player.right_drawer() != twin.right_drawer() {
      moved_requests += 1
    }
  }

  // Otherwise a question that gave the right drawer away would look the same in both.
  expect moved_requests > 0
}
