// What the game says about the player's keys and mistakes is true. The examples are in workshop 7.
import ./app { App }
import ./testing/player { Player, resume, right }
import ./testing/screen { story_lines }
import ./testing/setups { after_ten_looks, in_workshop_7, moments_of_day }

test "with the chalk in hand and looks left, the advice is about writing" {
  writing = "Write a guess with m, u, l, w or s, or press k to put the chalk down."
  var player = in_workshop_7()
  expect story_lines(player.press("k"))[1] == writing
  expect story_lines(player.press("k"))[1]
    == "Choose a drawer with the arrows, and open it with Enter."
  expect story_lines(player.press("\rk"))
    == ["You open A1. What do these things have in common?", writing, ""]

  var later = after_ten_looks()
  expect story_lines(later.press("k"))[1]
    == "Study your notebook, then press c to call the first customer."
}

fn after(moment: App, keys: Str) -> Player {
  var player = resume(moment)
  _ = player.press(keys)
  player
}

// Does what the sentence says, and returns whether that went as promised. It's none for a sentence
// that isn't known here.
fn is_good_advice(sentence: Str, moment: App) -> Bool? {
  feature_keys = ["m", "u", "l", "w", "s"]
  match sentence {
    "Choose a drawer with the arrows, and open it with Enter" =>
      after(moment, "{right}\r").now().game.opened.size == moment.now().game.opened.size + 1
    "Filter with m, u, l, w or s to see where else such things turn up" => feature_keys.all(key => {
      next = copy after(moment, key).now()
      next.filter != moment.now().filter and next.chalk.marks == moment.now().chalk.marks
    })
    "Write a guess with m, u, l, w or s, or press k to put the chalk down" => feature_keys.all(
      key => after(moment, key).now().chalk.marks != moment.now().chalk.marks
    ) and not after(moment, "k").now().is_holding_chalk()
    "Study your notebook, then press c to call the first customer"
      | "Press c to call the next customer" => after(moment, "c").now().game.stage is :searching(_)
    "Press c to close up" => after(moment, "c").now().game.stage is :over
    "Press x to clear the filter" => not after(moment, "x").now().filter.is_set()
    "Press q again to quit" => after(moment, "q").has_quit()
    "Press n again for a new workshop" => after(moment, "n").now().game.opened.is_empty()
    // Each of these two asks first, unless it just has.
    "Press n for a new workshop, or q to quit" =>
      after(moment, "nn").now().game.opened.is_empty() and after(moment, "qq").has_quit()
    else => {
      name = try sentence.strip_prefix("Press Enter again to open ")
      opened = after(moment, "\r").now().game.opened
      opened[moment.now().game.opened.size..].map(drawer => drawer.name()) == ["{name}"]
    }
  }
}

fn names_a_key(sentence: Str) -> Bool {
  sentence.replace(",", "").words().any(word => {
    word is "Enter" | "Space" | "arrows" | "Press" | "press"
      or (word.size == 1 and word[0] is 'b'..='z')
  })
}

// A new sentence about a key fails this until `is_good_advice` knows how to follow it.
test "whatever is said about a key under the cabinets, the key does it" {
  var followed = Set<Text>(), misleading = List<Text>()
  for reached in moments_of_day(5).filter(moment => not moment.is_reading_letter) {
    for keys in ["", "k", "q", "n", "?\r\r", "mulws"] {
      var player = after(reached, keys)

      // The cabinets are above these lines, and the lists of keys below.
      for line in player.press("").lines()[8..20] {
        for sentence in line.split('.').map(part => "{part.trim()}").filter(names_a_key) {
          if is_good_advice(sentence, player.state) != true { misleading.push_unique(sentence) }
          followed.add("{sentence.cut_text(" to open ").0}")
        }
      }
    }
  }

  expect misleading == []

  // Each of the sentences above came up.
  expect followed.size == 11
}
