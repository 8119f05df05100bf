// The filter: its keys, its rounds, and the drawers that it lights up.
import ./filing { all_drawers }
import ./items { Feature, Value }
import ./notebook { Choice, Filter }
import ./testing/player { down, left, right, sit_down }
import ./testing/screen { filter_of, read_face }
import ./testing/setups { in_workshop_7 }

test "each feature has a key that filters the notebook and marks the drawers" {
  (key, feature) =
    each(("m", Feature.material), ("u", :purpose), ("l", :length), ("w", :wear), ("s", :source))
  var player = sit_down()
  _ = player.press("\r{right}\r{down}\r{down}")
  seen = notebook.entries(player.now().game)
  for value in 0..5 {
    matches = seen.count(entry => entry.item.value(feature) == value)
    screen = player.press(key)
    expect screen.contains("{matches} of {seen.size} things") and screen.count("●") == matches
    expect screen.contains("Nothing you've seen matches") == (matches == 0)
  }

  _ = player.press(key.upper_ascii())
  expect player.now().filter.value(feature) == 3
}

test "on an opened drawer, one press filters by what's in it" {
  var player = sit_down()
  screen = player.press("\rmulws")
  first = notebook.entries(player.now().game)[0].item
  expect Feature.all.all(feature => player.now().filter.value(feature) == first.value(feature))
  expect screen.contains("▶ A1  {first.name()}")
}

test "while a customer waits, one press filters by their request" {
  var player = sit_down()
  _ = player.open_shop()
  _ = player.press("mulws")
  expect Feature.all.all(
    feature => player.now().filter.value(feature) == player.wanted().value(feature)
  )
}

test "x clears the filter, and so does opening a drawer" {
  var player = sit_down()
  _ = player.press("mw" + each("x", "\r"))
  expect not player.now().filter.is_set()
}

test "a drawer is green if all its things match, and has yellow marks if only some do" {
  (key, feature) =
    each(("m", Feature.material), ("u", :purpose), ("l", :length), ("w", :wear), ("s", :source))
  var player = sit_down(size: (80, each(24, 32)))
  for drawer in all_drawers[8..18] { _ = player.pull(drawer) }
  for _ in 0..5 {
    screen = player.screen_after(key)
    value = player.now().filter.value(feature)
    for drawer in all_drawers {
      (text, style) = read_face(screen, drawer)
      contents = player.now().game.seen_in(drawer) else {
        expect text == "╺━╸" and style.background == :numbered(94)
        continue
      }

      marks = contents.map(item => if item.value(feature) == value { "●" } else { "·" })
      expect text == marks.join(" ")
      expect (style.background == :numbered(28)) == not marks.has("·")
      expect (style.color == :numbered(220)) == (marks.has("●") and marks.has("·"))
    }
  }
}

test "at the end, the filter still lights up an opened drawer" {
  var player = sit_down()
  _ = player.open_shop()
  _ = player.serve_everyone()

  // One press filters by the selected drawer, whose things share two features.
  lighting_keys = ["m", "u", "l", "w", "s"].count(key => {
    screen = player.screen_after("x{key}")
    read_face(screen, player.now().selected_drawer()).1.background == :numbered(28)
  })

  expect lighting_keys == 2
}

test "a filter goes through every value and back to any, in either direction" {
  var filter = Filter {}, visited = List<Value?>()
  for _ in 0..6 {
    filter.turn(:wear, 1, first: 3)
    visited.push(filter.value(:wear))
  }

  expect visited == [3, 4, 0, 1, 2, none] and not filter.is_set()
  filter.turn(:wear, -1)
  expect filter == Filter { choices: [none, none, none, Choice { value: 4, first: 0 }, none] }
}

test "a filter keeps its round wherever the player moves, and z brings that back too" {
  var player = in_workshop_7()
  _ = player.press("\r{right}\r{left}")
  for (keys, material) in [
    ("m", "steel"),
    ("{right}m", "wood"),
    ("m", "bone"),
    ("m", "brass"),
    ("m", "leather"),
    ("m", "any"),
    ("z", "leather"),
    ("m", "any"),
    ("m", "wood"),
    ("{left}M", "any"),
  ] {
    expect filter_of(player.screen_after("{keys}")) == "{material} any any any any"
  }
}

test "a round that begins with Shift goes backward, wherever the player moves" {
  var player = in_workshop_7()
  expect filter_of(player.screen_after("\r{right}\r{left}M")) == "leather any any any any"
  _ = player.press(right)
  for material in ["brass", "bone", "wood", "steel", "any"] {
    expect filter_of(player.screen_after("M")) == "{material} any any any any"
  }
}

test "each filter has a round of its own, which x ends" {
  var player = in_workshop_7()
  _ = player.press("\r{right}\r")
  for (keys, filter) in [
    ("{left}m", "steel any any any any"),
    ("{right}l", "steel any 12 in any any"),
    ("{left}l", "steel any 2 in any any"),
    ("{right}m", "wood any 2 in any any"),
    ("xm", "wood any any any any"),
  ] {
    expect filter_of(player.screen_after(keys)) == filter
  }
}
