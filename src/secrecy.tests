// The screen gives nothing away. At each step of a game it's compared, colors and all, with that of
// a twin: a game with another number, in which everything that hasn't been seen is made anew.
import random { Rng }
import extra/tui { Frame, Run }
import ./app
import ./filing { all_drawers }
import ./testing/player { Player, arrows_between, down, left, resume, right, sit_down, up }
import ./testing/screen { Spot }
import ./testing/setups { moments_of_day }

// The number also picks the first of the 11 customers, so a twin's differs by a multiple of 11.
const number_gap = 1100

fn without_number(screen: Frame, number: Int) -> List<List<Run>> {
  screen.runs().map(line => {
    line.map(run => Run { ..run, text: run.text.replace("No. {number}", "No.") })
  })
}

// Makes a twin of the game as it stands, types each of `bursts` in both, and compares the screens
// after each. Returns whether the request is in another drawer in the twin.
fn expect_same_as_twin(edit player: Player, bursts: [Text], edit rng: Rng) -> Bool {
  number = player.now().workshop_number
  var twin = sit_down(size: player.window_size())
  twin.state = app.twin_of(player.state, number + number_gap, edit rng)
  for keys in bursts {
    expect without_number(player.screen_after(keys), number)
      == without_number(twin.screen_after(keys), number + number_gap)
  }

  player.now().game.stage is :searching(_) and player.right_drawer() != twin.right_drawer()
}

// No key at all, and then one that moves or filters.
fn looking_around(edit rng: Rng) -> List<Text> {
  keys = [up, down, left, right, "m", "u", "l", "w", "s", "M", "W", "x"]
  ["", "{keys[rng.below(keys.size)]}"]
}

// Takes up the chalk, uses it twice on each of three places, and puts it down.
fn chalking(player: Player, edit rng: Rng) -> List<Text> {
  keys = ["m", "u", "l", "w", "s", "M", "U", "L", "W", "S", "x"]
  var bursts: List<Text> = ["k"], from = player.selected_spot()
  for _ in 0..3 {
    to: Spot = (rng.below(5), rng.between(-1, 4))
    key = keys[rng.below(keys.size)]
    bursts.append(["{arrows_between(from, to).join("")}{key}", "{key}"])
    from = to
  }

  bursts + ["k"]
}

// Takes a few steps, and then takes back more than that. The game mustn't have any step to take
// back yet, since a twin doesn't.
const taking_back: List<Text> = ["m", "\r", "k", "{right}s", "k", "z", "z", "z", "z", "z", "z"]

// Raises each question that the stage allows.
const asking: List<Text> = ["q", "n", "?\r\r"]

// Plays a whole game, and returns how often the request was in another drawer in the twin.
fn expect_secret_game(seed: Int, uses_chalk: Bool = false) -> Int {
  size = if seed % 2 == 0 { (80, 24) } else { (100, 40) }
  var player = sit_down(1000 + seed, size), rng = random.stream(seed, 1), moved_requests = 0

  // Looks that are side by side leave the most unknown. The eleventh is refused.
  for drawer in all_drawers[seed..seed + 11] {
    if uses_chalk {
      _ = expect_same_as_twin(edit player, chalking(player, edit rng), edit rng)
    }

    _ = expect_same_as_twin(edit player, looking_around(edit rng), edit rng)
    _ = player.pull(drawer)
  }

  loop {
    stage = player.now().game.stage
    if uses_chalk and stage is not :over {
      _ = expect_same_as_twin(edit player, chalking(player, edit rng), edit rng)
    }

    if expect_same_as_twin(edit player, looking_around(edit rng), edit rng) { moved_requests += 1 }

    // With nobody waiting, a shut drawer stays shut.
    if stage is not :searching(_) and rng.choice(player.shut_drawers()) is some(drawer) {
      _ = expect_same_as_twin(edit player, [player.keys_to_pull(drawer)], edit rng)
      expect player.press("").contains("{drawer.name()} stays shut")
    }

    match stage {
      :browsing | :served(_) => _ = player.press("c")
      :searching(_) if rng.chance(0.5) => _ = player.pull(all_drawers[rng.below(25)])
      :searching(_) => _ = player.pull(player.right_drawer())
      :over => return moved_requests
    }
  }
}

test "the screen depends only on what the player has seen" {
  var moved_requests = 0
  for seed in 0..15 { moved_requests += expect_secret_game(seed) }

  // Otherwise a screen that pointed to the right drawer would look the same in both.
  expect moved_requests >= 10
}

test "marks and flags depend only on what the player has seen" {
  _ = expect_secret_game(each(0, 5, 9, 14), uses_chalk: true)
}

test "what z shows depends only on what the player has seen" {
  seed = each(0, 7)
  var player = sit_down(1000 + seed), rng = random.stream(seed, 1)
  for drawer in all_drawers[seed..seed + 10] {
    _ = player.pull(drawer)
    _ = expect_same_as_twin(edit player, taking_back, edit rng)
  }

  for _ in 0..6 {
    _ = player.press("c")
    shut = player.shut_drawers()
    _ = player.pull(shut[rng.below(shut.size)])
    _ = expect_same_as_twin(edit player, taking_back, edit rng)
    if player.now().game.stage is :searching(_) { _ = player.pull(player.right_drawer()) }
  }
}

test "a question depends only on what the player has seen" {
  var rng = random.new(1), moved_requests = 0
  moments = moments_of_day(1006) + moments_of_day(1007)
  for moment in moments.filter(each => not each.is_reading_letter) {
    var player = resume(moment)
    if moment.now().is_holding_chalk() { _ = player.press("k") }

    // The drawer that holds the request is asked about like any other.
    if moment.now().game.stage is :searching(_) { player.walk_to(player.right_drawer().name()) }
    if expect_same_as_twin(edit player, asking, edit rng) { moved_requests += 1 }
  }

  // Otherwise a question that gave the right drawer away would look the same in both.
  expect moved_requests > 0
}
