// Compares a screen with what the model says that it should show.
import extra/tui { Frame }
import /src/filing { Drawer, all_drawers }
import /src/items { Feature, Item }
import /src/testing/screen { Spot, line_of_bases, line_of_row, read_cells, read_face, read_outline }
import ./rules { Model, name_of }

// A row of the notebook, or the request above it, with every column in its place.
fn table_row(place: Str, name: Str, labels: [Text]) -> Text {
  "{place.pad_end(6)}{name.pad_end(15)}{labels.map(label => label.pad_end(11)).join("")}".trim_end()
}

fn item_row(place: Str, item: Item) -> Text {
  table_row(place, item.name(), Feature.all.map(feature => "{item.label(feature)}"))
}

pub fn expect_screen(model: Model, screen: Frame) {
  text = screen.text()
  expect not text.contains("…")

  // There's a margin of one column.
  lines = text.lines().map(line => "{line.trim_prefix(" ").trim_end()}")
  expect lines[0].ends_with(match model.phase {
    :looking if model.opened.size == 9 => " 1 look left"
    :looking => " {10 - model.opened.size} looks left"
    else => " Found {model.finds} of 6   Score {model.score()}"
  })

  expect_cabinets(model, screen)
  expect_tops(model, screen)
  below_cabinets = line_of_bases(screen) + 1
  var story_end = below_cabinets + 2
  if model.phase is :closed and model.has_written {
    expect lines[story_end]
      == "Your chalk: {model.right_marks()} of 30 right, and {model.right_at_first_call} before the first customer."
    story_end += 1
  }

  expect lines[story_end] == match model.phase {
    :looking => ""
    :waiting(item) => item_row("Find:", item)
    :served(item) => item_row("Found", item)
    :closed => match model.message {
      some(message) => "{message} Press n for a new workshop, or q to quit."
      none => "Press n for a new workshop, or q to quit."
    }
  }

  expect_story(model, lines[below_cabinets], lines[below_cabinets + 1])
  keys = key_lines(model)
  expect_notebook(model, lines[story_end + 1..screen.rows - keys.size])
  expect lines[screen.rows - keys.size..screen.rows] == keys
}

fn key_lines(model: Model) -> List<Text> {
  if model.chalk_at is not none {
    return [
      " Chalk in hand   mulws write or step on  MULWS step back  x rub out  z undo",
      "←↑↓→ move, up to the tops  k, Enter or Space put down  c call  ? help  q quit",
    ]
  }

  middle = match model.phase {
    :closed if model.shows_marks_at_end => "mulws filter  x clear  k labels  n new"
    :closed if model.has_written => "mulws filter  x clear  k chalk  n new"
    :closed => "m u l w s filter  x clear  n new game"
    else => "mulws filter  x clear  k chalk  c call"
  }

  ["←↑↓→ move  Enter open  {middle}  ? help  q quit"]
}

fn expect_story(model: Model, event: Str, advice: Str) {
  if model.reply is some(reply) { expect advice == reply } else { expect_advice(model, advice) }
  match model.phase {
    :looking => expect event.starts_with(model.message else "Nothing is labeled")
    :waiting(_) => expect event.contains(" comes in.")
    :served(item) => expect match model.message {
      some(message) => event == message
      none => event.ends_with(" is glad of the {item.name()}. You earn 3 points.")
    }
    :closed => {
      shown = if model.shows_marks_at_end { "Your chalk" } else { "His system" }
      expect event.starts_with(
        "You scored {model.score()} out of 18, with {model.mistakes.size} wrong"
      )
      expect event.ends_with(" {shown} is shown above.")
    }
  }
}

fn expect_advice(model: Model, advice: Str) {
  expect match model.phase {
    :looking if model.opened.size == 10 => advice.starts_with("Study your notebook, then press c")
    :looking if model.chalk_at is not none =>
      advice.starts_with("Write a guess with m, u, l, w or s")
    :looking if model.opened.size == 0 => advice.starts_with("Choose a drawer with the arrows")
    :looking => advice.starts_with("Filter with m, u, l, w or s")
    :waiting(_) => advice.starts_with(model.message else "Which drawer is it in?")
    :served(_) if model.finds == 6 => advice.starts_with("That was the last customer.")
    :served(_) if model.opened.size == 25 => advice.starts_with("Every drawer is open")
    :served(_) => advice.starts_with("Press c to call the next customer.")
    :closed => advice == "He sends word: \"{model.verdict()}\""
  }
}

fn expect_notebook(model: Model, lines: [Text]) {
  var listed = List<(Drawer, Item)>(), seen = 0
  for drawer in all_drawers.filter(each => model.opened.has(each)) {
    seen += model.contents[drawer].size
    for item in model.contents[drawer].filter(each => model.matches(each)) {
      listed.push((drawer, item))
    }
  }

  // The page may start anywhere, if it's as full as it can be and has all of the selected drawer.
  words = lines[0].words().list()
  above = if words.find("above") is some(index) {
    words[index - 1].to_int() else panic("it isn't a number")
  } else {
    0
  }

  page = listed[above..above + min(lines.size - 3, listed.size)]
  expect listed.all(entry => entry.0 != model.cursor or page.has(entry))

  below = listed.size - above - page.size
  matching = if model.filter.is_empty() { "" } else { "{listed.size} of " }
  expect lines[0].starts_with("── Notebook: {matching}{seen} things seen ")
  expect if below > 0 { lines[0].contains(" {below} below ") } else { not words.has("below") }
  expect lines[1] == table_row("", "", ["Material", "Use", "Length", "Wear", "Source"])
  expect lines[2] == table_row("", "Filter:", Feature.all.map(feature => {
    if model.filter.get(feature) is some(value) { "{feature.label(value)}" } else { "any" }
  }))

  for index, (drawer, item) in page {
    // A bracket only closes at the drawer's last match, and an arrow points to any off the page.
    matches = model.contents[drawer].filter(each => model.matches(each))
    shown = matches.filter(each => page.has((drawer, each)))
    marker = if item == shown.first() and item != matches.first() {
      "↑"
    } else if item == shown.last() and item != matches.last() {
      "↓"
    } else if item == shown.first() and (drawer.cabinet, drawer.row) == model.selected() {
      "▶"
    } else {
      " "
    }

    bracket = if item == matches.last() { " └" } else { " │" }
    place = if item == shown.first() { name_of(drawer) } else { bracket }
    expect lines[3 + index] == item_row("{marker} {place}", item)
  }

  rest = lines[3 + page.size..].join("").trim()
  is_nothing_found = listed.is_empty() and not model.filter.is_empty()
  expect if is_nothing_found { rest.starts_with("Nothing you've seen matches") } else { rest == "" }
}

fn expect_cabinets(model: Model, screen: Frame) {
  for row in 0..5 {
    expect read_cells(screen, 2, line_of_row(screen, row), 1).0 == "{row + 1}"
  }

  selected = model.selected()
  expect read_outline(screen, selected).before == '▶'
  for drawer in all_drawers {
    (text, style) = read_face(screen, drawer)
    spot: Spot = (drawer.cabinet, drawer.row)
    expect style.reverse == (spot == selected)

    is_open = model.opened.has(drawer)
    expect (style.background == :numbered(94)) == not is_open

    marks = model.contents[drawer].map(item => {
      if model.filter.is_empty() { "▪" } else if model.matches(item) { "●" } else { "·" }
    })

    expect (style.background == :numbered(28)) == (is_open and marks.all(mark => mark == "●"))
    expect (style.color == :numbered(220)) == (is_open and marks.has("●") and marks.has("·"))
    if model.shows_his_labels() {
      expect model.is_his_label(spot, text)
    } else if model.words.get(spot) is some(word) and (model.filter.is_empty() or not is_open) {
      (start, end) = if is_open { ("▪", "▪") } else { ("╺", "╸") }
      inside =
        text.strip_prefix(start)?.strip_suffix(if model.is_flagged(spot, word) { "✗" } else { end })
      expect inside?.replace("━", "").trim() == word
    } else {
      expect text == if is_open { marks.join(" ") } else { "╺━╸" }
    }
  }
}

fn expect_tops(model: Model, screen: Frame) {
  for cabinet, letter in ["A", "B", "C", "D", "E"] {
    spot: Spot = (cabinet, -1)
    top = read_outline(screen, spot)
    text = top.front.replace("━", "").trim()
    corner: Char = if spot == model.selected() { '◀' } else { '┓' }
    if model.shows_his_labels() {
      expect text.starts_with("{letter} ")
        and model.is_his_label(spot, text[2..])
        and top.after == corner
    } else if model.words.get(spot) is some(word) {
      expect text == "{letter} {word}"
      expect top.after == if model.is_flagged(spot, word) { '✗' } else { corner }
    } else {
      expect text == letter and top.after == corner
    }
  }
}
