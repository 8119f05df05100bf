import random
import ./filing { Drawer, all_drawers }
import ./items { Feature, Item }
import ./notebook
import ./testing/player { down, left, right, sit_down, up }
import ./testing/screen { read_tops, story_lines }
import ./testing/setups { at_end, between_customers }

test "a game begins with 25 shut drawers" {
  var player = sit_down()
  screen = player.press("")
  expect screen.contains("10 looks left") and screen.count("╺━╸") == 25
}

test "the arrows choose a drawer, and Enter or Space opens it once" {
  var player = sit_down()
  screen = player.press("{up}{left}{right}{right}{down}\r\r{left} ")
  expect player.now().game.opened.map(drawer => drawer.name()) == ["C2", "B2"]
  expect screen.contains("8 looks left") and screen.count("╺━╸") == 23
}

test "a small window says so, and takes no key but q" {
  var player = sit_down(size: each((60, 20), (79, 22), (80, 21)))
  expect player.press("\rq").contains("needs 80 columns")
  expect player.now().game.opened.is_empty() and player.has_quit()
}

test "an eleventh look is refused, and no customer comes until called" {
  var player = sit_down()
  expect player.press("c").contains("10 looks left")
  player.take_ten_looks()
  screen = player.pull(all_drawers[10])
  expect screen.contains("C1 stays shut") and screen.contains("press c to call the first customer")
  expect screen.count("╺━╸") == 15
}

test "a customer's request is shown in full, and the score follows the drawers" {
  var player = sit_down()
  lines = player.open_shop().lines().map(line => line.words().list().join(" "))
  labels = Feature.all.map(feature => "{player.wanted().label(feature)}").join(" ")
  expect lines.has("Find: {player.wanted().name()} {labels}")

  home = player.right_drawer()
  wrong = all_drawers[10..].filter(drawer => drawer != home)[0]
  missed = player.pull(wrong)
  expect missed.contains("It isn't in {wrong.name()}") and missed.contains("Score -1")
  reopened = player.pull(wrong)
  expect reopened.contains("which is free") and reopened.contains("Score -1")
  found = player.pull(home)
  expect found.contains("Found it!") and found.contains("Found 1 of 6   Score 2")
}

test "between customers, a shut drawer says why it stays shut, and costs nothing" {
  var player = between_customers()
  screen = player.pull_named("C1")
  lines = story_lines(screen)
  expect lines[0] == "Nobody is waiting, so C1 stays shut."
  expect lines[1] == "Press c to call the next customer."
  expect lines[2].starts_with("Found knotted line") and screen.contains("Score 3")
  expect notebook.entries(player.now().game).all(entry => entry.drawer.name() != "C1")
}

test "between customers, the message stays until another drawer is pulled" {
  var player = between_customers()
  _ = player.pull_named("C1")
  for keys in ["{right}{down}", "m", "?\r", "n"] {
    expect story_lines(player.press(keys))[0] == "Nobody is waiting, so C1 stays shut."
  }

  filter = player.now().filter
  expect story_lines(player.press(" "))[0] == "Nobody is waiting, so D2 stays shut."
  expect filter.is_set() and player.now().filter == filter

  line = story_lines(player.pull_named("A1"))[0]
  expect line.starts_with("Found it!") and line.contains("knotted line")
}

test "calling a customer clears the message" {
  var player = between_customers()
  _ = player.pull_named("C1")
  screen = player.press("c")
  lines = story_lines(screen)
  expect lines[0].starts_with("The clockmaker comes in.") and lines[2].starts_with("Find: dip pen")
  expect lines[1] == "Which drawer is it in? Each wrong one costs a point."
  expect not screen.contains("stays shut")
}

test "after the last customer a shut drawer says why too, until the shop is closed up" {
  var player = sit_down(7)
  _ = player.open_shop()
  player.serve("E4 D4 E1 C2 E3")
  _ = player.pull_named("D3")
  lines = story_lines(player.pull_named("C1"))
  expect lines[0] == "Nobody is waiting, so C1 stays shut."
  expect lines[1] == "That was the last customer. Press c to close up."

  screen = player.screen_after("c")
  expect not screen.text().contains("stays shut")
  expect read_tops(screen) == ["A steel", "B wood", "C brass", "D bone", "E leather"]
}

test "at the end, a shut drawer says why it stays shut, under the score and the verdict" {
  var player = at_end()
  lines = story_lines(player.pull_named("C1"))
  expect lines[0].starts_with("You scored 18 out of 18") and lines[1].contains("The shop is yours")
  expect lines[2] == "The day is over, so C1 stays shut. Press n for a new workshop, or q to quit."
  expect story_lines(player.pull_named("A1"))
    == [lines[0], lines[1], "Press n for a new workshop, or q to quit."]
}

test "at the end, the message stays until another drawer is pulled or a new game starts" {
  var player = at_end()
  _ = player.pull_named("C1")
  for keys in ["{right}{down}", "m", "x", "w", "?\r", "c"] {
    expect story_lines(player.press(keys))[2].starts_with("The day is over, so C1 stays shut.")
  }

  filter = player.now().filter
  expect story_lines(player.press(" "))[2].starts_with("The day is over, so D2 stays shut.")
  expect filter.is_set() and player.now().filter == filter
  expect not player.press("nn").contains("stays shut")
}

test "whatever is pressed, a game can be finished and nothing is cut off" {
  seed = each(0..12)
  keys = [up, down, left, right, "\r", "\r", "c", "m", "u", "l", "W", "S", "x", "?"]
  var player = sit_down(seed, size: (80, 22 + seed)), hand = random.stream(seed, 1)
  while player.now().game.stage is not :over {
    screen = if hand.chance(0.5) {
      player.pull(all_drawers[hand.below(25)])
    } else {
      player.press(keys[hand.below(keys.size)].repeat(1 + hand.below(2)))
    }

    expect not screen.contains("…")
  }
}

// The screens of a day in the smallest window, which begins with this many wrong drawers.
fn screens_of_day(workshop_number: Int, mistakes: Int) -> List<Text> {
  var player = sit_down(workshop_number, size: (80, 22))
  var screens: List<Text> = [player.press(""), player.open_shop()]
  home = player.right_drawer()
  for drawer in all_drawers[10..].filter(each => each != home)[..mistakes] {
    screens.push(player.pull(drawer))
  }

  while player.now().game.stage is not :over {
    screens.push(player.pull(player.right_drawer()))
    screens.push(player.press("c"))
  }

  screens
}

test "the longest workshop number fits beside the lowest score" {
  screens = screens_of_day(Int.min_value(), mistakes: 14)
  expect screens.all(screen => screen.contains("No. -9223372036854775808"))
}

test "nothing is cut off, whatever the workshop's number, the customer and the score" {
  // The lowest numbers are the longest, and eleven in a row begin with each of the customers.
  number = Int.min_value() + each(0..11)
  for screen in screens_of_day(number, mistakes: each(0, 2, 6, 9, 14)) {
    expect not screen.contains("…")
  }
}

test "six different customers come, and each is the one who's served" {
  var player = sit_down(each(1, 9, Int.min_value(), Int.max_value())), visitors = Set<Text>()
  var screen = player.open_shop()
  for _ in 0..6 {
    visitor = screen.lines()[8].cut_text(" comes in").0.trim()
    visitors.add(visitor)
    expect player.pull(player.right_drawer()).contains("Found it! {visitor} is glad")
    screen = player.press("c")
  }

  expect visitors.size == 6
}
