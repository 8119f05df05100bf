// Taking back a step with z. These are in workshop 7, in the smallest window.
import ./filing { all_drawers }
import ./testing/player { down, right, up }
import ./testing/screen { filter_of, flagged, front, has_chalk, lit, read_face, story_lines }
import ./testing/setups {
  after_ten_looks, at_end_with_mixed_marks, between_customers, in_workshop_7, six_finds,
}

const nothing = "Nothing to take back."

test "marks are taken back one key at a time" {
  var player = in_workshop_7()
  for (keys, face) in [
    ("k{right}{right}sss", "╺━ gift ━━╸"),
    ("m", "╺━ bone ━━╸"),
    ("z", "╺━ gift ━━╸"),
    ("z", "╺━ found ━╸"),
    ("s", "╺━ gift ━━╸"),
    ("zzz", "╺━╸"),
  ] {
    screen = player.screen_after("{keys}")
    expect front(screen, "C1") == face and has_chalk(screen)
  }
}

test "a mark that was rubbed out comes back, flagged and selected" {
  var player = in_workshop_7()
  before = player.screen_after("\rk{up}mm")
  expect front(before, "A") == "━ A wood ━━" and flagged(before) == ["A"]

  _ = player.press("xx")
  player.walk_to("C2")
  after = player.screen_after("z")
  expect after.runs() == before.runs() and after.text().contains("▶━ A wood ━━✗")
}

test "a filter that was cleared comes back, and is then taken back one key at a time" {
  var player = in_workshop_7()
  for drawer in all_drawers[..5] { _ = player.pull(drawer) }
  for keys in ["ms", "xz"] {
    screen = player.screen_after(keys)
    expect filter_of(screen) == "steel any any any bought" and lit(screen) == ["A5"]
  }

  last = player.screen_after("z")
  expect filter_of(last) == "steel any any any any" and lit(last) == ["A1", "A2", "A3", "A4", "A5"]
}

test "z does nothing in the letter, and brings back the filter that the chalk cleared" {
  var player = in_workshop_7()
  marked = player.screen_after("\rmkm")
  expect filter_of(marked) == "any any any any any" and front(marked, "A1") == "▪  steel  ▪"
  expect player.screen_after("?z\r").runs() == marked.runs()

  unmarked = player.screen_after("z")
  expect front(unmarked, "A1") == "▪ ▪ ▪ ▪ ▪" and has_chalk(unmarked)

  filtered = player.screen_after("z")
  expect filter_of(filtered) == "steel any any any any" and not has_chalk(filtered)
}

test "putting the chalk down is a step, and the customer keeps waiting" {
  var player = after_ten_looks()
  _ = player.press("ck")
  player.walk_to("E4")
  for (keys, face, is_in_hand) in [
    ("uuuu" + each("k", "\r", " ", "c"), "╺measuring╸", false),
    ("z", "╺measuring╸", true),
    ("z", "╺ marking ╸", true),
  ] {
    screen = player.screen_after(keys)
    expect front(screen, "E4") == face and has_chalk(screen) == is_in_hand
    lines = story_lines(screen.text())
    expect lines[0].starts_with("The doctor") and lines[2].starts_with("Find: knotted line")
  }
}

test "moving, the letter and a key that changed nothing aren't steps" {
  var player = in_workshop_7()
  before = player.screen_after("\rm")
  _ = player.press("x" + each("{right}{down}", "?\r", "x", "c", "n", "p"))
  expect player.screen_after("z").runs() == before.runs()
}

test "the chalk is judged only for a mark that wasn't taken back" {
  (keys, is_judged) = each(("kmzk", false), ("kmxzzk", false), ("kmmzk", true), ("kmxmzk", true))
  var player = in_workshop_7()
  _ = player.press(keys)
  _ = player.open_shop()
  player.serve(six_finds)
  screen = player.press("")
  expect screen.contains("You scored 18 out of 18") and screen.contains("Your chalk") == is_judged
  expect player.press("nnz").contains(nothing)
}

test "at the end, z takes back a filter and a swap of the labels" {
  var player = at_end_with_mixed_marks()
  labels = player.screen_after("")
  marks = player.screen_after("k")
  expect player.screen_after("mz").runs() == marks.runs()
  expect player.screen_after("z").runs() == labels.runs()
}

test "z stops at a look, a wrong drawer, a find, the first call and closing up" {
  var player = in_workshop_7()
  for name in "A1 A2 A3 A4 A5 B1 B2 B3 B4 B5 call C1 E4".words() {
    // These steps come before it, and so can't be reached either.
    _ = player.press("kmks")
    _ = if name == "call" { player.press("c") } else { player.pull_named(name) }
    before = player.screen_after("")
    expect player.press("zzz").contains(nothing)
    expect player.screen_after("x").runs() == before.runs()
  }

  for _ in 0..5 {
    _ = player.press("c")
    _ = player.pull(player.right_drawer())
  }

  closed = player.screen_after("kmc")
  expect closed.text().contains("You scored 17 out of 18")
  expect player.press("zzz").contains(nothing)
  expect player.screen_after("x").runs() == closed.runs()
}

test "a mark can't be slipped in before the first customer, once the request has been heard" {
  var player = after_ten_looks()
  _ = player.press("czk")
  player.walk_to("E4")
  _ = player.press("uuuuc")
  player.serve(six_finds)
  expect player.press("").contains("Your chalk: 1 of 30 right, and 0 before the first customer.")
}

test "with nothing to take back, z says so and leaves the selection alone" {
  var player = in_workshop_7()
  expect player.press("?\rz").contains(nothing)
  expect not player.press(right).contains(nothing)

  screen = player.screen_after("z")
  expect screen.text().contains(nothing) and read_face(screen, all_drawers[5]).1.reverse
}

test "the words stay until the next key, whatever that does, and z doesn't bring them back" {
  keys = each(up, "p", "Z", "\t", "x", "c", "?z\r", "mz", "kz")
  var player = in_workshop_7(), untouched = in_workshop_7()
  expect player.press("z").contains(nothing) and player.press("").contains(nothing)
  expect player.screen_after(keys).runs() == untouched.screen_after("").runs()
}

test "the words outlast resizing, but not a key in too small a window" {
  (key, line) =
    each(("", nothing), ("x", "Choose a drawer with the arrows, and open it with Enter."))
  var player = in_workshop_7()
  expect story_lines(player.press("z"))[1] == nothing
  player.resize((60, 20))
  _ = player.press(key)
  player.resize((80, 22))
  expect story_lines(player.press(""))[1] == line
}

test "the words never hide a customer's request" {
  var player = in_workshop_7()
  _ = player.open_shop()
  if each(false, true) { _ = player.pull_named("C1") }
  before = story_lines(player.press(""))
  expect before[0].starts_with("The doctor") and before[2].starts_with("Find: knotted line")
  expect story_lines(player.press("z")) == [before[0], nothing, before[2]]
}

test "a new game starts with nothing to take back" {
  var player = at_end_with_mixed_marks()
  screen = player.press(each("", "km") + "nnz")
  expect screen.contains(nothing) and screen.contains("10 looks left")
}

test "reopening a drawer is taken back, with the filter that it cleared and the message" {
  var player = each(after_ten_looks(), between_customers(), at_end_with_mixed_marks())
  player.walk_to("A1")
  before = player.screen_after("ms")
  expect filter_of(player.screen_after("\r\r")) == "any any any any any"
  expect player.screen_after("{down}z").runs() == before.runs()
}

test "pulling a drawer that stays shut is one step, however often it's tried" {
  var player = each(after_ten_looks(), between_customers(), at_end_with_mixed_marks())
  player.walk_to("C1")
  before = player.screen_after("m")
  expect player.press("\r\r ").contains("C1 stays shut")
  expect player.screen_after("z").runs() == before.runs()
}

test "reopening a drawer isn't a step if nothing comes of it" {
  var player = each(between_customers(), at_end_with_mixed_marks())
  before = player.screen_after("m")
  _ = player.press("x")
  _ = player.pull_named("A1")
  expect player.screen_after("z").runs() == before.runs()
}

test "a later call is one step, and the same customer comes back for the same thing" {
  var player = between_customers()
  before = player.screen_after(each("ms", "k{up.repeat(4)}m"))
  called = player.screen_after("c")
  expect story_lines(called.text())[2].starts_with("Find: dip pen")
  expect player.screen_after("z").runs() == before.runs()
  expect player.screen_after("c").runs() == called.runs()
}

test "the letter and the chalk's keys mention z, and nothing is cut off" {
  (key, words) = each(("?", "take back a slip"), ("k", "z undo"))
  var player = in_workshop_7()
  screen = player.press(key)
  expect screen.contains(words) and not screen.contains("…")
}

test "a long run of steps can all be taken back" {
  var player = in_workshop_7()
  before = player.screen_after("\r")
  _ = player.press("mkmk".repeat(500))
  expect player.screen_after("z".repeat(2000)).runs() == before.runs()
  expect player.press("z").contains(nothing)
}
