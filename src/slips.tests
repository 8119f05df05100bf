// One stray key doesn't cost the player the game. The examples are in workshop 7, in the smallest
// window.
import ./chalking { after_ten_looks, in_workshop_7 }
import ./taking_back { filter_of }
import ./view { Player, story_lines }

const quit_question = "Press q again to quit."
const new_game_question = "Press n again for a new workshop."

// The second line under the cabinets, after these keys.
fn second_line(edit player: Player, keys: Str) -> Text { story_lines(player.press(keys))[1] }

test "q asks first, and any other key withdraws the question and does its own job" {
  var player = in_workshop_7()
  advice = second_line(edit player, "\r")
  expect second_line(edit player, "q") == quit_question
  expect player.press("").contains("9 looks left")

  expect second_line(edit player, "w") == advice
  expect filter_of(player.screen_after("")) == "any any any worn any"
  expect second_line(edit player, "qz") == advice
  expect filter_of(player.screen_after("")) == "any any any any any"

  expect second_line(edit player, "q") == quit_question and not player.has_quit()
  _ = player.press("q")
  expect player.has_quit()
}

test "at the end, n and q each ask first, and neither answers for the other" {
  var player = after_ten_looks()
  _ = player.press("c")
  before = story_lines(player.serve_everyone())
  for (key, question) in [
    ("n", new_game_question),
    ("q", quit_question),
    ("n", new_game_question),
  ] {
    screen = player.press("{key}")
    expect story_lines(screen) == [before[0], "{question}", before[2]]
    expect screen.contains("No. 7") and screen.contains("Score 18") and not player.has_quit()
  }

  screen = player.press("n")
  expect screen.contains("10 looks left") and not screen.contains("again")
}
