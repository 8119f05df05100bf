// The player reasons from the letter, so it mustn't promise more than the game keeps.
import random
import ./filing { Drawer }
import ./game { Game }
import ./view { sit_down }

// The words on the screen, without the frame's sides or the line breaks.
fn letter_as_read() -> Text {
  var player = sit_down(size: (80, 22))
  player.press("?").replace("│", " ").words().list().join(" ")
}

// After two looks in each cabinet and in each row, the first request could be in another drawer.
fn even_looks_leave_a_guess(seed: Int) -> Bool {
  var played = Game.new(seed), rng = random.stream(seed, 1)
  for cabinet in 0..5 {
    for row in [cabinet, (cabinet + 2) % 5] { _ = played.open(Drawer { cabinet, row }) }
  }

  played.move_on()
  twins = List.filled_by(10, _ => game.twin_of(played, edit rng))
  twins.any(twin => game.right_drawer_in(twin) != game.right_drawer_in(played))
}

test "looks that are evenly spread can leave a guess, so the letter doesn't call them enough" {
  expect List.filled_by(20, seed => even_looks_leave_a_guess(seed)).has(true)
  expect not letter_as_read().contains("enough if you spread them")
}
