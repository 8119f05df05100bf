// What the game says about the player's keys and mistakes is true. The examples are in workshop 7.
import ./chalking { after_ten_looks, in_workshop_7 }
import ./view { story_lines }

test "with the chalk in hand and looks left, the advice is about writing" {
  writing = "Write a guess with m, u, l, w or s, or press k to put the chalk down."
  var player = in_workshop_7()
  expect story_lines(player.press("k"))[1] == writing
  expect story_lines(player.press("k"))[1]
    == "Choose a drawer with the arrows, and open it with Enter."
  expect story_lines(player.press("\rk"))
    == ["You open A1. What do these things have in common?", writing, ""]

  var later = after_ten_looks()
  expect story_lines(later.press("k"))[1]
    == "Study your notebook, then press c to call the first customer."
}
