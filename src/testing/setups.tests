// Games that have been played up to some point. All but the last are in workshop 7, in the smallest
// window.
import random
import /src/app { App }
import ./player { Player, down, left, resume, right, sit_down, up }
import ./screen { flagged }

// The drawers that hold the six requests, if the ten looks were taken and no other was opened.
pub const six_finds = "E4 D4 E1 C2 E3 D3"

pub fn in_workshop_7() -> Player { sit_down(7, size: (80, 22)) }

// As the program starts.
pub fn on_opening_letter() -> Player { resume(App.new(7, is_reading_letter: true)) }

// The first two cabinets have been opened, and nobody has been called.
pub fn after_ten_looks() -> Player {
  var player = in_workshop_7()
  player.take_ten_looks()
  player
}

// The doctor has been given the knotted line, and the next customer hasn't been called.
pub fn between_customers() -> Player {
  var player = in_workshop_7()
  _ = player.open_shop()
  _ = player.pull_named("E4")
  player
}

// Everyone has been served on the first try, and the shop closed up.
pub fn at_end() -> Player {
  var player = in_workshop_7()
  _ = player.open_shop()
  player.serve(six_finds)
  player
}

// Five marks were written before the first customer, and three places changed while he waited.
pub fn at_end_with_mixed_marks() -> Player {
  var player = after_ten_looks()
  early = [("A", "steel"), ("A1", "steel"), ("C1", "gift"), ("C2", "found"), ("E5", "new")]
  expect flagged(player.chalk_up(early)).is_empty()
  expect player.press("ck").contains("The doctor comes in.")
  player.write("E", "leather")
  player.write("E4", "measuring")
  player.walk_to("C1")
  _ = player.press("xk")
  player.serve(six_finds)
  player
}

// The moments of a day that's played at random. At every stage it has some with a filter, with the
// chalk and in the letter, and some that z has brought back.
pub fn moments_of_day(seed: Int) -> List<App> {
  var player = resume(App.new(seed)), hand = random.stream(seed, 1), moments = List<App>()
  keys = [up, down, left, right, "m", "W", "x", "z", "z", "k", "k", "k", "?"]
  loop {
    for _ in 0..if player.now().game.stage is :over { 8 } else { 3 } {
      moments.push(player.state)
      _ = player.press(keys[hand.below(keys.size)])
    }

    moments.push(player.state)
    if player.state.is_reading_letter { _ = player.press("?") }
    if player.now().is_holding_chalk() { _ = player.press("k") }
    played = player.now().game
    shut = player.shut_drawers()
    _ = match played.stage {
      :over => return moments
      _ if played.can_move_on() => player.press("c")
      :searching(_) if hand.chance(0.7) => player.pull(player.right_drawer())
      else => player.pull(shut[hand.below(shut.size)])
    }
  }
}
