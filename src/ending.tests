// The end of the day: his labels, his verdict, and starting again.
import ./filing { Drawer, all_drawers }
import ./game
import ./items { Feature }
import ./testing/player { sit_down }
import ./testing/screen { read_bases, read_face, read_tops, story_lines }
import ./testing/setups { in_workshop_7 }

test "at the end, the labels alone lead to everything in the workshop" {
  var player = sit_down(each(1..=6), size: (80, each(24, 32)))
  _ = player.open_shop()
  text = player.serve_everyone()
  expect text.contains("You scored 18 out of 18") and text.contains("The shop is yours")

  screen = player.screen_after("")
  tops = read_tops(screen)
  bases = read_bases(screen)
  [outer] = Feature.all.filter(feature => tops.all(top => feature.labels.has(top[2..])))
    else panic("the tops don't name one feature")
  for drawer in all_drawers {
    base = bases[drawer.cabinet]
    inner = Feature.all.first_where(feature => base == "by {feature.title.lower_ascii()}")
      else panic("the base doesn't name a feature")
    for item in game.peek(player.now().game, drawer) {
      expect tops[drawer.cabinet] == "{drawer.name()[..1]} {item.label(outer)}"
      expect read_face(screen, drawer).0 == item.label(inner)
    }
  }
}

test "the cabinets keep their letters at the end, even beside the longest labels" {
  var player = sit_down(6, size: (80, 22))
  _ = player.open_shop()
  expect player.press("").lines()[1].trim()
    == "┏━━━━ A ━━━━┓  ┏━━━━ B ━━━━┓  ┏━━━━ C ━━━━┓  ┏━━━━ D ━━━━┓  ┏━━━━ E ━━━━┓"

  player.serve("C4 D3 E5 E2 E3 E4")
  expect player.press("").lines()[1].trim()
    == "┏ A holding ┓  ┏B fastening┓  ┏ C shaping ┓  ┏ D marking ┓  ┏E measuring┓"
}

test "every label fits whole between a cabinet's corners, in any window" {
  size = each((80, 22), (81, 31), (80, 32), (200, 60))
  feature = each(Feature.all)
  var number = 1
  while game.system_of(sit_down(number).now().game).cabinets_by != feature { number += 1 }

  var player = sit_down(number, size)
  _ = player.open_shop()
  tops =
    player.serve_everyone().lines()[1].split_text("┏").list()[1..].map(top => "{top.trim_end()}")
  expect tops.size == 5
  for cabinet, letter in ["A", "B", "C", "D", "E"] {
    label = game.peek(player.now().game, Drawer { cabinet, row: 0 })[0].label(feature)
    expect tops[cabinet].char_count() == 12
    expect tops[cabinet].strip_suffix("┓")?.replace("━", "").trim() == "{letter} {label}"
  }
}

const mind_the_drawers = "You have the cabinets, I think. Now mind the drawers."
const mind_the_cabinet = "Not bad, but be sure of the cabinet before the drawer."

test "after mistakes in a wrong cabinet, the verdict goes by their number, and fits" {
  (mistakes, verdict) = each(
    (0, "The shop is yours"),
    (1, "journeyman"),
    (2, "journeyman"),
    (3, mind_the_cabinet),
    (6, mind_the_cabinet),
    (7, "rummaging"),
    (8, "rummaging"),
  )
  var player = sit_down()
  _ = player.open_shop()
  home = player.right_drawer()
  wrong = all_drawers[10..].filter(each => each != home)
  expect wrong[0].cabinet != home.cabinet
  for drawer in wrong[..mistakes] { _ = player.pull(drawer) }

  screen = player.serve_everyone()
  expect screen.contains("You scored {18 - mistakes} out of 18") and not screen.contains("…")
  expect screen.contains(verdict)
}

test "he only praises the cabinets if every wrong drawer was in the right one" {
  (wrong, finds, words) = each(
    ("C1 C3 D1", "E4 D5 E2 C4 E5 D4", mind_the_cabinet),
    ("C1 E2 E3", "E4 D3 D5 C3 E5 D2", mind_the_cabinet),
    ("E1 E2 E3", "E4 D2 D4 C2 E5 D1", mind_the_drawers),
  )
  var player = in_workshop_7()
  _ = player.open_shop()
  for name in wrong.words() { _ = player.pull_named(name) }
  player.serve(finds)
  lines = story_lines(player.press(""))
  expect lines[0].starts_with("You scored 15 out of 18")
  expect lines[1] == "He sends word: \"{words}\""
}

test "the cabinets of every customer count, and not just the first one's" {
  (first_pulls, second_pulls, finds, words) = each(
    ("E1 E2 E3 E5 C1 E4", "", "D2 D3 C2 D5 D1", mind_the_cabinet),
    ("E1 E2 E3 E5 E4", "D1", "D2 D3 C1 D5 C5", mind_the_drawers),
  )
  var player = in_workshop_7()
  _ = player.open_shop()
  for name in first_pulls.words() { _ = player.pull_named(name) }
  second = story_lines(player.press("c"))
  expect second[0].starts_with("The clockmaker") and second[2].starts_with("Find: stamp")
  expect second[2].contains(" bone ")

  for name in second_pulls.words() { _ = player.pull_named(name) }
  player.serve(finds)
  lines = story_lines(player.press(""))
  expect lines[0].starts_with("You scored 13 out of 18, with 5 wrong drawers.")
  expect lines[1] == "He sends word: \"{words}\""
}

test "once every drawer is open, the game says so and the day ends early" {
  var player = in_workshop_7()
  _ = player.open_shop()
  for name in "C1 C2 C3 C4 C5 D1 D2 D3 D4 D5 E1 E2 E3 E5".words() { _ = player.pull_named(name) }
  expect story_lines(player.pull_named("E4"))[1]
    == "Every drawer is open, so there's nothing left to find. Press c to close up."

  lines = story_lines(player.press("c"))
  expect lines[0].starts_with("You scored -11 out of 18, with 14 wrong drawers.")
  expect lines[1] == "He sends word: \"I could hear the rummaging from my garden.\""
}

test "n starts a new game, but only once this one is over" {
  var player = sit_down(-1)
  expect player.press("\rnn").contains("9 looks left")
  _ = player.open_shop()
  _ = player.serve_everyone()
  screen = player.press("nn")
  expect screen.contains("10 looks left") and screen.count("╺━╸") == 25
  expect player.now().workshop_number > 0
}

test "each new game is in another workshop" {
  var player = sit_down()
  _ = player.open_shop()
  _ = player.serve_everyone()
  finished = copy player.state
  numbers = List.filled_by(5, _ => {
    player.state = finished
    _ = player.press("nn")
    player.now().workshop_number
  })

  expect Set.of(numbers).size == 5
}
