// Games that have been played up to some point. All but the last are in workshop 7, in the smallest
// window.
import random
import /src/app { App }
import /src/filing { all_drawers }
import ./player { Player, chalk_up, down, left, resume, right, sit_down, up, walk_to, write }
import ./screen { flagged }

pub fn in_workshop_7() -> Player { sit_down(7, size: (80, 22)) }

// As the program starts.
pub fn on_opening_letter() -> Player { resume(App.new(7, is_reading_letter: true)) }

// The first two cabinets have been opened, and nobody has been called.
pub fn after_ten_looks() -> Player {
  var player = in_workshop_7()
  for drawer in all_drawers[..10] { _ = player.pull(drawer) }
  player
}

// The doctor has been given the knotted line, and the next customer hasn't been called.
pub fn between_customers() -> Player {
  var player = in_workshop_7()
  _ = player.open_shop()
  _ = player.pull_named("E4")
  player
}

// Five marks were written before the first customer, and three places changed while he waited.
pub fn at_end_with_mixed_marks() -> Player {
  var player = after_ten_looks()
  early = [("A", "steel"), ("A1", "steel"), ("C1", "gift"), ("C2", "found"), ("E5", "new")]
  expect flagged(chalk_up(edit player, early)).is_empty()
  expect player.press("ck").contains("The doctor comes in.")
  write(edit player, "E", "leather")
  write(edit player, "E4", "measuring")
  walk_to(edit player, "C1")
  _ = player.press("xk")
  player.serve("E4 D4 E1 C2 E3 D3")
  player
}

// The moments of a day that's played at random. At every stage it has some with a filter, with the
// chalk and in the letter, and some that z has brought back.
pub fn moments_of_day(seed: Int) -> List<App> {
  var player = resume(App.new(seed)), hand = random.stream(seed, 1), moments = List<App>()
  keys = [up, down, left, right, "m", "W", "x", "z", "z", "k", "k", "k", "?"]
  loop {
    for _ in 0..if player.now().game.stage is :over { 8 } else { 3 } {
      moments.push(player.state)
      _ = player.press(keys[hand.below(keys.size)])
    }

    moments.push(player.state)
    if player.state.is_reading_letter { _ = player.press("?") }
    if player.now().is_holding_chalk() { _ = player.press("k") }
    played = player.now().game
    shut = all_drawers.filter(drawer => not played.opened.has(drawer))
    _ = match played.stage {
      :over => return moments
      _ if played.can_move_on() => player.press("c")
      :searching(_) if hand.chance(0.7) => player.pull(player.right_drawer())
      else => player.pull(shut[hand.below(shut.size)])
    }
  }
}
