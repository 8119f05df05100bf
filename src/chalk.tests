// The chalk: first which value is written, and then how it's used from the keyboard.
import ./filing { all_drawers }
import ./testing/player { down, left, right, up }
import ./testing/screen { flagged, front, read_face, read_tops, story_lines }
import ./testing/setups { after_ten_looks, at_end_with_mixed_marks, in_workshop_7, six_finds }

// In workshop 7, cabinet A is steel, and from the top down its drawers are gift, found, homemade,
// inherited and bought.
const a1 = Drawer { cabinet: 0, row: 0 }
const a3 = Drawer { cabinet: 0, row: 2 }
const a5 = Drawer { cabinet: 0, row: 4 }

// What the place reads after this is written.
fn Chalk.written(edit self, played: Game, place: Place, feature: Feature, step: i8) -> Text {
  @write(played, place, feature, step)
  @mark(place)?.label() else ""
}

test "where nothing has been seen, a mark begins with its feature's first value" {
  played = game.after_looks(7, [a1])
  place = each(Place.drawer(a3), :top(1))
  step: i8 = each(1, -1)
  var chalk = Chalk.new()
  expect Feature.all.map(feature => chalk.written(played, place, feature, step))
    == ["bone", "fastening", "2 in", "new", "bought"]
}

test "a mark begins with the first thing in the drawer, or in the topmost one that's opened" {
  played = game.after_looks(7, [a5, a3])
  (place, drawer) = each((Place.drawer(a5), a5), (Place.top(0), a3))
  step: i8 = each(1, -1)
  var chalk = Chalk.new()
  for feature in Feature.all {
    expect chalk.written(played, place, feature, step)
      == game.peek(played, drawer)[0].label(feature)
  }
}

test "writing the same feature again steps through its values, and wraps around" {
  played = game.after_looks(7, [a1])
  var chalk = Chalk.new()
  expect List.filled_by(6, _ => chalk.written(played, :drawer(a1), :source, 1))
    == ["gift", "homemade", "inherited", "bought", "found", "gift"]
  expect List.filled_by(3, _ => chalk.written(played, :drawer(a1), :source, -1))
    == ["found", "bought", "inherited"]
}

test "rubbing out takes just the one mark, and the next begins afresh" {
  played = game.after_looks(7, [a1])
  var chalk = Chalk.new()
  for place in [Place.top(0), :drawer(a1), :drawer(a1)] { chalk.write(played, place, :source, 1) }
  chalk.rub_out(:drawer(a1))
  expect chalk.mark(:drawer(a1)) is none and chalk.mark(:top(0))?.label() == "gift"
  expect chalk.written(played, :drawer(a1), :source, 1) == "gift"
}

test "a mark is written, stepped, replaced and rubbed out, on a drawer that stays shut" {
  var player = in_workshop_7()
  screen = player.screen_after("k{right}{right}sss")
  expect front(screen, "C1") == "╺━ gift ━━╸" and screen.text().contains("Chalk in hand")
  expect front(player.screen_after("SSS"), "C1") == "╺inherited╸"
  expect front(player.screen_after("l"), "C1") == "╺━ 2 in ━━╸"
  expect front(player.screen_after("x"), "C1") == "╺━╸"

  var untouched = in_workshop_7()
  after = player.screen_after(each("\r", " ", "k"))
  expect after.runs() == untouched.screen_after("{right}{right}").runs()
  expect after.text().contains("10 looks left") and after.text().count("any") == 5
}

test "the tops can be selected only with the chalk, and lead back to the first drawers" {
  var player = in_workshop_7()
  expect player.press("\r{up}").contains("▶ ▪ ▪ ▪ ▪ ▪ ◀")

  on_top = player.press("k{up}{up}{left}")
  expect on_top.contains("▶━━━━ A ━━━━◀") and on_top.count("▶") == 1
  expect player.press(right.repeat(5)).contains("▶━━━━ E ━━━━◀")

  screen = player.screen_after(left + each(down, "k", "\r", " ", "c"))
  expect read_face(screen, all_drawers[15]).1.reverse and screen.text().count("◀") == 1
  expect screen.text().contains("9 looks left")
}

test "chalking leaves the message alone, and c puts the chalk down and calls a customer" {
  var player = in_workshop_7()
  _ = player.open_shop()
  _ = player.pull_named("E4")
  before = story_lines(player.pull_named("C1"))
  chalked = player.screen_after("mks")
  expect chalked.text().count("any") == 5 and front(chalked, "C1") == "╺ bought ━╸"
  expect story_lines(chalked.text()) == before
  expect before[0] == "Nobody is waiting, so C1 stays shut."

  called = player.screen_after("c")
  lines = story_lines(called.text())
  expect lines[0].starts_with("The clockmaker") and lines[2].starts_with("Find: dip pen")
  expect front(called, "C1") == "╺ bought ━╸"

  marks = copy player.now().chalk.marks
  expect player.press("m").contains("Filter:        bone") and player.now().chalk.marks == marks
}

test "the chalk stays in hand while the letter is read" {
  var player = in_workshop_7()
  screen = player.screen_after("km?ux\r")
  expect screen.text().contains("Chalk in hand") and front(screen, "A1") == "╺━ bone ━━╸"
}

test "a top is flagged by anything that's been seen in its cabinet" {
  var player = in_workshop_7()
  expect front(player.screen_after("\rks"), "A1") == "▪  gift   ▪"
  for (keys, top, is_flagged) in [
    ("{up}m", "A steel", false),
    ("m", "A wood", true),
    ("s", "A gift", false),
  ] {
    screen = player.screen_after("{keys}")
    expect read_tops(screen)[0] == top and flagged(screen).has("A") == is_flagged
  }

  expect player.press("k").contains("▶▪  gift   ▪◀")
  screen = player.screen_after("{down}\r")
  expect read_tops(screen)[0] == "A gift" and flagged(screen) == ["A"]
}

test "opening a drawer flags its mark, which gives way to the filter" {
  var player = in_workshop_7(), unmarked = in_workshop_7()
  expect flagged(player.chalk_up([("C1", "bone"), ("C2", "gift")])).is_empty()
  expect player.pull_named("C1").contains("9 looks left")
  opened = player.screen_after("")
  expect front(opened, "C1") == "▪  bone   ✗" and flagged(opened) == ["C1"]

  _ = unmarked.pull_named("C1")
  filtered = player.screen_after("m")
  expect filtered.text().contains("Filter:        brass") and flagged(filtered).is_empty()
  expect read_face(filtered, all_drawers[10])
    == read_face(unmarked.screen_after("m"), all_drawers[10])
  expect read_face(filtered, all_drawers[11]) == read_face(opened, all_drawers[11])
  expect front(filtered, "C2") == "╺━ gift ━━╸"
  expect player.screen_after("x").runs() == opened.runs()
}

test "the longest marks show in full beside their flags" {
  var player = in_workshop_7()
  _ = player.pull_named("B1")
  screen = player.chalk_up([("B1", "fastening"), ("B", "fastening"), ("C1", "measuring")])
  expect front(screen, "B") == "B fastening" and front(screen, "B1") == "▪fastening✗"
  expect front(screen, "C1") == "╺measuring╸" and flagged(screen) == ["B", "B1"]
}

test "no mark is cut short, whether it's on a top or a drawer, selected or flagged" {
  feature = each(Feature.all)
  var player = in_workshop_7()
  _ = player.pull_named("E1")
  _ = player.press("k")
  for label in feature.labels {
    for name in ["E", "E1", "E2"] {
      player.write(name, label)
      for keys in ["", left] {
        words = front(player.screen_after(keys), name)
        expect words.contains(if name == "E" { "E {label}" } else { "{label}" })
      }
    }
  }
}

test "his whole system, chalked before the first customer, is 30 of 30" {
  var player = after_ten_looks()
  sources = ["gift", "found", "homemade", "inherited", "bought"]
  lengths = ["12 in", "9 in", "6 in", "4 in", "2 in"]
  uses = ["fastening", "marking", "holding", "measuring", "shaping"]
  for (cabinet, top, labels) in [
    ("A", "steel", sources),
    ("B", "wood", lengths),
    ("C", "brass", sources),
    ("D", "bone", lengths),
    ("E", "leather", uses),
  ] {
    _ = player.chalk_up([(cabinet, top)])
    for row, label in labels { _ = player.chalk_up([("{cabinet}{row + 1}", label)]) }
  }

  _ = player.press("c")
  player.serve(six_finds)
  lines = player.press("").lines()[8..12].map(line => "{line.trim()}")
  expect lines[0].starts_with("You scored 18 out of 18") and lines[1].starts_with("He sends word")
  expect lines[2] == "Your chalk: 30 of 30 right, and 30 before the first customer."
  expect lines[3] == "Press n for a new workshop, or q to quit."
}

test "the marks are counted as they stood at closing, and at the first call" {
  var player = at_end_with_mixed_marks()
  expect player.press("").contains("Your chalk: 4 of 30 right, and 3 before the first customer.")
}

test "a call that comes too soon doesn't count as the first, and nor does a later one" {
  var player = in_workshop_7()
  _ = player.press("c")
  _ = player.chalk_up([("A", "steel")])
  _ = player.open_shop()
  _ = player.chalk_up([("B", "wood")])
  player.serve("E4 D4 E1 C2 E3")
  _ = player.pull_named("D3")
  _ = player.press("k")
  player.write("C", "brass")
  expect player.press("c").contains("Your chalk: 3 of 30 right, and 1 before the first customer.")
}

test "a mark that was rubbed out is enough to have the chalk judged" {
  var player = after_ten_looks()
  _ = player.press(each("kmxc", "ckmxk"))
  player.serve(six_finds)
  expect player.press("").contains("Your chalk: 0 of 30 right, and 0 before the first customer.")
}

test "if no mark was written, the end says nothing of chalk, and k does nothing there" {
  var player = after_ten_looks()
  _ = player.press(each("kk", "kxk") + "c")
  player.serve(six_finds)
  before = player.screen_after("m")
  expect not before.text().contains("Your chalk") and not before.text().contains("k chalk")
  expect player.screen_after("k").runs() == before.runs()
}

test "at the end, k swaps his labels for the marks, and flags each that isn't right" {
  var player = at_end_with_mixed_marks()
  labels = player.screen_after("")
  expect labels.text().contains("His system is shown above.") and flagged(labels).is_empty()

  marks = player.screen_after("k")
  expect story_lines(marks.text())[0].ends_with(" Your chalk is shown above.")
  expect read_tops(marks) == ["A steel", "B", "C", "D", "E leather"]
  expect flagged(marks) == ["A1", "E5"] and not marks.text().contains("by source")
  expect ["A1", "A3", "C1", "C2", "E5"].map(name => front(marks, name))
    == ["▪  steel  ✗", "▪ ▪ ▪ ▪ ▪", "╺━╸", "▪  found  ▪", "╺━━ new ━━✗"]
  expect player.screen_after("k").runs() == labels.runs()
}

test "while the marks show, the other keys work as usual and change none" {
  var player = at_end_with_mixed_marks()
  _ = player.press("k")
  marks = copy player.now().chalk.marks
  expect player.pull_named("E5").contains("The day is over, so E5 stays shut.")

  player.walk_to("A1")
  filtered = player.screen_after("{up}m")
  expect front(filtered, "A1") == "● ● ● ● ●" and flagged(filtered) == ["E5"]

  swapped = player.press("kk")
  expect swapped == filtered.text() and swapped.contains("E5 stays shut")
  expect flagged(player.screen_after("x")) == ["A1", "E5"] and player.now().chalk.marks == marks
}

test "a new game starts with no marks" {
  var player = at_end_with_mixed_marks()
  screen = player.screen_after(each("nn", "knn"))
  expect screen.text().count("╺━╸") == 25 and read_tops(screen) == ["A", "B", "C", "D", "E"]

  _ = player.open_shop()
  expect not player.serve_everyone().contains("Your chalk")
}
