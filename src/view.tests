// The screen as a whole: how it begins, and that it fits its window.
import random
import ./filing { Drawer, all_drawers }
import ./testing/player { down, left, right, sit_down, up }

test "a game begins with 25 shut drawers" {
  var player = sit_down()
  screen = player.press("")
  expect screen.contains("10 looks left") and screen.count("╺━╸") == 25
}

test "the arrows choose a drawer, and Enter or Space opens it once" {
  var player = sit_down()
  screen = player.press("{up}{left}{right}{right}{down}\r\r{left} ")
  expect player.now().game.opened.map(drawer => drawer.name()) == ["C2", "B2"]
  expect screen.contains("8 looks left") and screen.count("╺━╸") == 23
}

test "a small window says so, and takes no key but q" {
  var player = sit_down(size: each((60, 20), (79, 22), (80, 21)))
  expect player.press("\rq").contains("needs 80 columns")
  expect player.now().game.opened.is_empty() and player.has_quit()
}

test "whatever is pressed, a game can be finished and nothing is cut off" {
  seed = each(0..12)
  keys = [up, down, left, right, "\r", "\r", "c", "m", "u", "l", "W", "S", "x", "?"]
  var player = sit_down(seed, size: (80, 22 + seed)), hand = random.stream(seed, 1)
  while player.now().game.stage is not :over {
    screen = if hand.chance(0.5) {
      player.pull(all_drawers[hand.below(25)])
    } else {
      player.press(keys[hand.below(keys.size)].repeat(1 + hand.below(2)))
    }

    expect not screen.contains("…")
  }
}

// The screens of a day in the smallest window, which begins with this many wrong drawers.
fn screens_of_day(workshop_number: Int, mistakes: Int) -> List<Text> {
  var player = sit_down(workshop_number, size: (80, 22))
  var screens: List<Text> = [player.press(""), player.open_shop()]
  home = player.right_drawer()
  for drawer in all_drawers[10..].filter(each => each != home)[..mistakes] {
    screens.push(player.pull(drawer))
  }

  while player.now().game.stage is not :over {
    screens.push(player.pull(player.right_drawer()))
    screens.push(player.press("c"))
  }

  screens
}

test "the longest workshop number fits beside the lowest score" {
  screens = screens_of_day(Int.min_value(), mistakes: 14)
  expect screens.all(screen => screen.contains("No. -9223372036854775808"))
}

test "nothing is cut off, whatever the workshop's number, the customer and the score" {
  // The lowest numbers are the longest, and eleven in a row begin with each of the customers.
  number = Int.min_value() + each(0..11)
  for screen in screens_of_day(number, mistakes: each(0, 2, 6, 9, 14)) {
    expect not screen.contains("…")
  }
}
