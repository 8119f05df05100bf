// README.md's example plays as it's written. Change them together.
import ./filing { Drawer }
import ./game { Game }
import ./items { Feature }
import ./testing/player { down, left, right, up }
import ./testing/screen { lit, story_lines }
import ./testing/setups { on_opening_letter }

// The values that all the things in an opened drawer have.
fn in_common(played: Game, drawer: Drawer) -> List<Text> {
  things = played.seen_in(drawer) else panic("it's shut")
  Feature.all
    .filter(feature => things.all(item => item.value(feature) == things[0].value(feature)))
    .map(feature => "{things[0].label(feature)}")
}

test "two drawers of workshop 7 lead to the doctor's slide rule" {
  var player = on_opening_letter()
  _ = player.press("\r{right}{right}{right}\r{down}\r")
  played = copy player.now().game
  expect played.opened.map(drawer => in_common(played, drawer))
    == [["bone", "12 in"], ["bone", "9 in"]]

  _ = player.press("{right}{up}\r" + "{down}\r".repeat(4) + "{left}{left}\r{left}\r{left}\r")
  expect player.now().game.opened.map(drawer => drawer.name()).join(" ")
    == "D1 D2 E1 E2 E3 E4 E5 C5 B5 A5"

  lines = story_lines(player.press("c"))
  expect lines[0].starts_with("The doctor comes in.")
  expect lines[2].words().list().join(" ") == "Find: slide rule bone measuring 4 in new gift"
  expect lit(player.screen_after("m")) == ["D1", "D2"]

  screen = player.press("{right}{right}{right}{up}\r")
  expect player.now().selected_drawer().name() == "D4"
  expect screen.contains("Found it!") and screen.contains("Score 3")
}
