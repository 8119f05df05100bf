// What the game says under the cabinets: its customers, its messages and its advice.
import ./app { App }
import ./filing { all_drawers }
import ./items { Feature }
import ./notebook
import ./testing/player { Player, down, resume, right, sit_down }
import ./testing/screen { read_tops, story_lines }
import ./testing/setups {
  after_ten_looks, at_end, between_customers, in_workshop_7, moments_of_day,
}

test "a customer's request is shown in full, and the score follows the drawers" {
  var player = sit_down()
  lines = player.open_shop().lines().map(line => line.words().list().join(" "))
  labels = Feature.all.map(feature => "{player.wanted().label(feature)}").join(" ")
  expect lines.has("Find: {player.wanted().name()} {labels}")

  home = player.right_drawer()
  wrong = all_drawers[10..].filter(drawer => drawer != home)[0]
  missed = player.pull(wrong)
  expect missed.contains("It isn't in {wrong.name()}") and missed.contains("Score -1")
  reopened = player.pull(wrong)
  expect reopened.contains("which is free") and reopened.contains("Score -1")
  found = player.pull(home)
  expect found.contains("Found it!") and found.contains("Found 1 of 6   Score 2")
}

test "six different customers come, and each is the one who's served" {
  var player = sit_down(each(1, 9, Int.min_value(), Int.max_value())), visitors = Set<Text>()
  var screen = player.open_shop()
  for _ in 0..6 {
    visitor = screen.lines()[8].cut_text(" comes in").0.trim()
    visitors.add(visitor)
    expect player.pull(player.right_drawer()).contains("Found it! {visitor} is glad")
    screen = player.press("c")
  }

  expect visitors.size == 6
}

test "an eleventh look is refused, and no customer comes until called" {
  var player = sit_down()
  expect player.press("c").contains("10 looks left")
  player.take_ten_looks()
  screen = player.pull(all_drawers[10])
  expect screen.contains("C1 stays shut") and screen.contains("press c to call the first customer")
  expect screen.count("╺━╸") == 15
}

test "between customers, a shut drawer says why it stays shut, and costs nothing" {
  var player = between_customers()
  screen = player.pull_named("C1")
  lines = story_lines(screen)
  expect lines[0] == "Nobody is waiting, so C1 stays shut."
  expect lines[1] == "Press c to call the next customer."
  expect lines[2].starts_with("Found knotted line") and screen.contains("Score 3")
  expect notebook.entries(player.now().game).all(entry => entry.drawer.name() != "C1")
}

test "between customers, the message stays until another drawer is pulled" {
  var player = between_customers()
  _ = player.pull_named("C1")
  for keys in ["{right}{down}", "m", "?\r", "n"] {
    expect story_lines(player.press(keys))[0] == "Nobody is waiting, so C1 stays shut."
  }

  filter = player.now().filter
  expect story_lines(player.press(" "))[0] == "Nobody is waiting, so D2 stays shut."
  expect filter.is_set() and player.now().filter == filter

  line = story_lines(player.pull_named("A1"))[0]
  expect line.starts_with("Found it!") and line.contains("knotted line")
}

test "calling a customer clears the message" {
  var player = between_customers()
  _ = player.pull_named("C1")
  screen = player.press("c")
  lines = story_lines(screen)
  expect lines[0].starts_with("The clockmaker comes in.") and lines[2].starts_with("Find: dip pen")
  expect lines[1] == "Which drawer is it in? Each wrong one costs a point."
  expect not screen.contains("stays shut")
}

test "after the last customer a shut drawer says why too, until the shop is closed up" {
  var player = sit_down(7)
  _ = player.open_shop()
  player.serve("E4 D4 E1 C2 E3")
  _ = player.pull_named("D3")
  lines = story_lines(player.pull_named("C1"))
  expect lines[0] == "Nobody is waiting, so C1 stays shut."
  expect lines[1] == "That was the last customer. Press c to close up."

  screen = player.screen_after("c")
  expect not screen.text().contains("stays shut")
  expect read_tops(screen) == ["A steel", "B wood", "C brass", "D bone", "E leather"]
}

test "at the end, a shut drawer says why it stays shut, under the score and the verdict" {
  var player = at_end()
  lines = story_lines(player.pull_named("C1"))
  expect lines[0].starts_with("You scored 18 out of 18") and lines[1].contains("The shop is yours")
  expect lines[2] == "The day is over, so C1 stays shut. Press n for a new workshop, or q to quit."
  expect story_lines(player.pull_named("A1"))
    == [lines[0], lines[1], "Press n for a new workshop, or q to quit."]
}

test "at the end, the message stays until another drawer is pulled or a new game starts" {
  var player = at_end()
  _ = player.pull_named("C1")
  for keys in ["{right}{down}", "m", "x", "w", "?\r", "c"] {
    expect story_lines(player.press(keys))[2].starts_with("The day is over, so C1 stays shut.")
  }

  filter = player.now().filter
  expect story_lines(player.press(" "))[2].starts_with("The day is over, so D2 stays shut.")
  expect filter.is_set() and player.now().filter == filter
  expect not player.press("nn").contains("stays shut")
}

test "with the chalk in hand and looks left, the advice is about writing" {
  writing = "Write a guess with m, u, l, w or s, or press k to put the chalk down."
  var player = in_workshop_7()
  expect story_lines(player.press("k"))[1] == writing
  expect story_lines(player.press("k"))[1]
    == "Choose a drawer with the arrows, and open it with Enter."
  expect story_lines(player.press("\rk"))
    == ["You open A1. What do these things have in common?", writing, ""]

  var later = after_ten_looks()
  expect story_lines(later.press("k"))[1]
    == "Study your notebook, then press c to call the first customer."
}

fn after(moment: App, keys: Str) -> Player {
  var player = resume(moment)
  _ = player.press(keys)
  player
}

// Does what the sentence says, and returns whether that went as promised. It's none for a sentence
// that isn't known here.
fn is_good_advice(sentence: Str, moment: App) -> Bool? {
  feature_keys = ["m", "u", "l", "w", "s"]
  match sentence {
    "Choose a drawer with the arrows, and open it with Enter" =>
      after(moment, "{right}\r").now().game.opened.size == moment.now().game.opened.size + 1
    "Filter with m, u, l, w or s to see where else such things turn up" => feature_keys.all(key => {
      next = copy after(moment, key).now()
      next.filter != moment.now().filter and next.chalk.marks == moment.now().chalk.marks
    })
    "Write a guess with m, u, l, w or s, or press k to put the chalk down" => feature_keys.all(
      key => after(moment, key).now().chalk.marks != moment.now().chalk.marks
    ) and not after(moment, "k").now().is_holding_chalk()
    "Study your notebook, then press c to call the first customer"
      | "Press c to call the next customer" => after(moment, "c").now().game.stage is :searching(_)
    "Press c to close up" => after(moment, "c").now().game.stage is :over
    "Press x to clear the filter" => not after(moment, "x").now().filter.is_set()
    "Press q again to quit" => after(moment, "q").has_quit()
    "Press n again for a new workshop" => after(moment, "n").now().game.opened.is_empty()
    // Each of these two asks first, unless it just has.
    "Press n for a new workshop, or q to quit" =>
      after(moment, "nn").now().game.opened.is_empty() and after(moment, "qq").has_quit()
    else => {
      name = try sentence.strip_prefix("Press Enter again to open ")
      opened = after(moment, "\r").now().game.opened
      opened[moment.now().game.opened.size..].map(drawer => drawer.name()) == ["{name}"]
    }
  }
}

fn names_a_key(sentence: Str) -> Bool {
  sentence.replace(",", "").words().any(word => {
    word is "Enter" | "Space" | "arrows" | "Press" | "press"
      or (word.size == 1 and word[0] is 'b'..='z')
  })
}

// A new sentence about a key fails this until `is_good_advice` knows how to follow it.
test "whatever is said about a key under the cabinets, the key does it" {
  var followed = Set<Text>(), misleading = List<Text>()
  for reached in moments_of_day(5).filter(moment => not moment.is_reading_letter) {
    for keys in ["", "k", "q", "n", "?\r\r", "mulws"] {
      var player = after(reached, keys)

      // The cabinets are above these lines, and the lists of keys below.
      for line in player.press("").lines()[8..20] {
        for sentence in line.split('.').map(part => "{part.trim()}").filter(names_a_key) {
          if is_good_advice(sentence, player.state) != true { misleading.push_unique(sentence) }
          followed.add("{sentence.cut_text(" to open ").0}")
        }
      }
    }
  }

  expect misleading == []

  // Each of the sentences above came up.
  expect followed.size == 11
}
