// What the game says about the player's keys and mistakes is true. The examples are in workshop 7.
import ./app { App }
import ./testing/player { Player, resume, right }
import ./testing/screen { story_lines }
import ./testing/setups { after_ten_looks, in_workshop_7, moments_of_day }

test "with the chalk in hand and looks left, the advice is about writing" {
  writing = "Write a guess with m, u, l, w or s, or press k to put the chalk down."
  var player = in_workshop_7()
  expect story_lines(player.press("k"))[1] == writing
  expect story_lines(player.press("k"))[1]
    == "Choose a drawer with the arrows, and open it with Enter."
  expect story_lines(player.press("\rk"))
    == ["You open A1. What do these things have in common?", writing, ""]

  var later = after_ten_looks()
  expect story_lines(later.press("k"))[1]
    == "Study your notebook, then press c to call the first customer."
}

const mind_the_drawers = "You have the cabinets, I think. Now mind the drawers."
const mind_the_cabinet = "Not bad, but be sure of the cabinet before the drawer."

test "he only praises the cabinets if every wrong drawer was in the right one" {
  (wrong, finds, words) = each(
    ("C1 C3 D1", "E4 D5 E2 C4 E5 D4", mind_the_cabinet),
    ("C1 E2 E3", "E4 D3 D5 C3 E5 D2", mind_the_cabinet),
    ("E1 E2 E3", "E4 D2 D4 C2 E5 D1", mind_the_drawers),
  )
  var player = in_workshop_7()
  _ = player.open_shop()
  for name in wrong.words() { _ = player.pull_named(name) }
  player.serve(finds)
  lines = story_lines(player.press(""))
  expect lines[0].starts_with("You scored 15 out of 18")
  expect lines[1] == "He sends word: \"{words}\""
}

test "the cabinets of every customer count, and not just the first one's" {
  (first_pulls, second_pulls, finds, words) = each(
    ("E1 E2 E3 E5 C1 E4", "", "D2 D3 C2 D5 D1", mind_the_cabinet),
    ("E1 E2 E3 E5 E4", "D1", "D2 D3 C1 D5 C5", mind_the_drawers),
  )
  var player = in_workshop_7()
  _ = player.open_shop()
  for name in first_pulls.words() { _ = player.pull_named(name) }
  second = story_lines(player.press("c"))
  expect second[0].starts_with("The clockmaker") and second[2].starts_with("Find: stamp")
  expect second[2].contains(" bone ")

  for name in second_pulls.words() { _ = player.pull_named(name) }
  player.serve(finds)
  lines = story_lines(player.press(""))
  expect lines[0].starts_with("You scored 13 out of 18, with 5 wrong drawers.")
  expect lines[1] == "He sends word: \"{words}\""
}

test "once every drawer is open, the game says so and the day ends early" {
  var player = in_workshop_7()
  _ = player.open_shop()
  for name in "C1 C2 C3 C4 C5 D1 D2 D3 D4 D5 E1 E2 E3 E5".words() { _ = player.pull_named(name) }
  expect story_lines(player.pull_named("E4"))[1]
    == "Every drawer is open, so there's nothing left to find. Press c to close up."

  lines = story_lines(player.press("c"))
  expect lines[0].starts_with("You scored -11 out of 18, with 14 wrong drawers.")
  expect lines[1] == "He sends word: \"I could hear the rummaging from my garden.\""
}

fn after(moment: App, keys: Str) -> Player {
  var player = resume(moment)
  _ = player.press(keys)
  player
}

// Does what the sentence says, and returns whether that went as promised. It's none for a sentence
// that isn't known here.
fn is_good_advice(sentence: Str, moment: App) -> Bool? {
  feature_keys = ["m", "u", "l", "w", "s"]
  match sentence {
    "Choose a drawer with the arrows, and open it with Enter" =>
      after(moment, "{right}\r").now().game.opened.size == moment.now().game.opened.size + 1
    "Filter with m, u, l, w or s to see where else such things turn up" => feature_keys.all(key => {
      next = copy after(moment, key).now()
      next.filter != moment.now().filter and next.chalk.marks == moment.now().chalk.marks
    })
    "Write a guess with m, u, l, w or s, or press k to put the chalk down" => feature_keys.all(
      key => after(moment, key).now().chalk.marks != moment.now().chalk.marks
    ) and not after(moment, "k").now().is_holding_chalk()
    "Study your notebook, then press c to call the first customer"
      | "Press c to call the next customer" => after(moment, "c").now().game.stage is :searching(_)
    "Press c to close up" => after(moment, "c").now().game.stage is :over
    "Press x to clear the filter" => not after(moment, "x").now().filter.is_set()
    "Press q again to quit" => after(moment, "q").has_quit()
    "Press n again for a new workshop" => after(moment, "n").now().game.opened.is_empty()
    // Each of these two asks first, unless it just has.
    "Press n for a new workshop, or q to quit" =>
      after(moment, "nn").now().game.opened.is_empty() and after(moment, "qq").has_quit()
    else => {
      name = try sentence.strip_prefix("Press Enter again to open ")
      opened = after(moment, "\r").now().game.opened
      opened[moment.now().game.opened.size..].map(drawer => drawer.name()) == ["{name}"]
    }
  }
}

fn names_a_key(sentence: Str) -> Bool {
  sentence.replace(",", "").words().any(word => {
    word is "Enter" | "Space" | "arrows" | "Press" | "press"
      or (word.size == 1 and word[0] is 'b'..='z')
  })
}

// A new sentence about a key fails this until `is_good_advice` knows how to follow it.
test "whatever is said about a key under the cabinets, the key does it" {
  var followed = Set<Text>(), misleading = List<Text>()
  for reached in moments_of_day(5).filter(moment => not moment.is_reading_letter) {
    for keys in ["", "k", "q", "n", "?\r\r", "mulws"] {
      var player = after(reached, keys)

      // The cabinets are above these lines, and the lists of keys below.
      for line in player.press("").lines()[8..20] {
        for sentence in line.split('.').map(part => "{part.trim()}").filter(names_a_key) {
          if is_good_advice(sentence, player.state) != true { misleading.push_unique(sentence) }
          followed.add("{sentence.cut_text(" to open ").0}")
        }
      }
    }
  }

  expect misleading == []

  // Each of the sentences above came up.
  expect followed.size == 11
}
