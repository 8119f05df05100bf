// Plays whole games from the keyboard, and compares each screen with a plain model of what
// README.md and NOTES.md say. The model is told what's in the drawers at the start, and what each
// customer asks for. It keeps its own cursor, filter and score.
import random { Rng }
import extra/tui { Frame }
import ./filing { Drawer, all_drawers }
import ./game
import ./items { Feature, Item, Value }
import ./view { down, left, read_cells, read_face, right, sit_down, up }

type Phase = looking | waiting(Item) | served(Item) | closed

type Model {
  contents: Map<Drawer, List<Item>>,
  phase: Phase = :looking,
  cursor: Drawer = Drawer { cabinet: 0, row: 0 },
  opened: Set<Drawer> = Set(),
  filter: Map<Feature, Value> = Map(),
  finds: Int = 0,
  mistakes: Int = 0,
  // What the game should say about the last drawer that was pulled.
  news: Text = "Nothing is labeled",
  // The drawer that the game should say stays shut, once the customers have begun to come.
  stuck: Text? = none,
}

const filter_keys = ["m", "u", "l", "w", "s"]

// `request` is what the game says is wanted after this key.
fn Model.press(edit self, key: Str, request: Item?) {
  if key == left { @cursor.cabinet = max(@cursor.cabinet - 1, 0) }
  if key == right { @cursor.cabinet = min(@cursor.cabinet + 1, 4) }
  if key == up { @cursor.row = max(@cursor.row - 1, 0) }
  if key == down { @cursor.row = min(@cursor.row + 1, 4) }
  if key == "\r" or key == " " { @pull() }
  if key == "c" { @call_customer(request) }
  if key == "x" { @filter.clear() }
  if filter_keys.find(key.lower_ascii()) is some(index) {
    @turn(Feature.all[index], is_forward: filter_keys.has(key))
  }
}

fn name_of(drawer: Drawer) -> Text { "{Char(u8('A' + drawer.cabinet))}{drawer.row + 1}" }

fn Model.pull(edit self) {
  name = name_of(@cursor)
  match @phase {
    _ if @opened.has(@cursor) => @news = "You look through {name} again, which is free."
    :looking if @opened.size < 10 => @news = "You open {name}."
    :waiting(item) if @contents[@cursor].has(item) => {
      @phase = :served(item)
      @finds += 1
    }
    :waiting(_) => {
      @news = "It isn't in {name}, and that costs a point."
      @mistakes += 1
    }
    :looking => {
      @news = "You have no looks left, so {name} stays shut."
      return
    }
    :served(_) | :closed => {
      @stuck = name
      return
    }
  }

  @stuck = none
  @opened.add(@cursor)
  @filter.clear()
}

fn Model.call_customer(edit self, request: Item?) {
  if @phase is :waiting(_) | :closed or @opened.size < 10 { return }
  @stuck = none
  @filter.clear()
  if @finds == 6 or @opened.size == 25 {
    @phase = :closed
    return
  }

  item = request else panic("no customer came")
  expect all_drawers.any(drawer => @contents[drawer].has(item))
  expect all_drawers.all(drawer => not (@opened.has(drawer) and @contents[drawer].has(item)))
  @phase = :waiting(item)
  @news = "Which drawer is it in?"
}

fn Model.turn(edit self, feature: Feature, is_forward: Bool) {
  first = match @phase {
    :waiting(item) => item.value(feature)
    else => if @opened.has(@cursor) { @contents[@cursor][0].value(feature) } else { 0 }
  }

  var ring: List<Value?> = [none]
  for offset in 0..5 { ring.push((first + offset) % 5) }
  if not is_forward { ring.reverse() }
  position = ring.find(@filter.get(feature)) else panic("the ring has every value")
  match ring[(position + 1) % 6] {
    some(value) => @filter[feature] = value
    none => _ = @filter.swap_remove(feature)
  }
}

fn Model.matches(self, item: Item) -> Bool {
  @filter.all((feature, value) => item.value(feature) == value)
}

fn Model.score(self) -> Int { 3 * @finds - @mistakes }

// A row of the notebook, or the request above it, with every column in its place.
fn table_row(place: Str, name: Str, labels: [Text]) -> Text {
  "{place.pad_end(6)}{name.pad_end(15)}{labels.map(label => label.pad_end(11)).join("")}".trim_end()
}

fn item_row(place: Str, item: Item) -> Text {
  table_row(place, item.name(), Feature.all.map(feature => "{item.label(feature)}"))
}

fn Model.expect_screen(self, screen: Frame) {
  text = screen.text()
  expect not text.contains("…")

  // There's a margin of one column.
  lines = text.lines().map(line => "{line.trim_prefix(" ").trim_end()}")
  expect lines[0].ends_with(match @phase {
    :looking if @opened.size == 9 => " 1 look left"
    :looking => " {10 - @opened.size} looks left"
    else => " Found {@finds} of 6   Score {@score()}"
  })

  @expect_cabinets(screen)
  below_cabinets = if screen.rows >= 32 { 12 } else { 8 }
  expect lines[below_cabinets + 2] == match @phase {
    :looking => ""
    :waiting(item) => item_row("Find:", item)
    :served(item) => item_row("Found", item)
    :closed => match @stuck {
      some(name) =>
        "The day is over, so {name} stays shut. Press n for a new workshop, or q to quit."
      none => "Press n for a new workshop, or q to quit."
    }
  }

  @expect_story(lines[below_cabinets], lines[below_cabinets + 1])
  @expect_notebook(lines[below_cabinets + 3..screen.rows - 1])

  expect lines[screen.rows - 1]
    == if @phase is :closed {
      "←↑↓→ move  Enter open  m u l w s filter  x clear  n new game  ? help  q quit"
    } else {
      "←↑↓→ move  Enter open  mulws filter  x clear  k chalk  c call  ? help  q quit"
    }
}

fn Model.expect_story(self, event: Str, advice: Str) {
  match @phase {
    :looking =>
      expect event.starts_with(@news) and advice.contains("press c") == (@opened.size == 10)
    :waiting(_) => expect event.contains(" comes in.") and advice.starts_with(@news)
    :served(item) => {
      expect match @stuck {
        some(name) => event == "Nobody is waiting, so {name} stays shut."
        none => event.ends_with(" is glad of the {item.name()}. You earn 3 points.")
      }

      expect advice.starts_with(
        if @finds == 6 {
          "That was the last customer."
        } else if @opened.size == 25 {
          "Every drawer is open"
        } else {
          "Press c to call the next customer."
        }
      )
    }
    :closed => expect event.starts_with("You scored {@score()} out of 18, with {@mistakes} wrong")
  }
}

fn Model.expect_notebook(self, lines: [Text]) {
  var listed = List<(Drawer, Item)>(), seen = 0
  for drawer in all_drawers.filter(each => @opened.has(each)) {
    seen += @contents[drawer].size
    for item in @contents[drawer].filter(each => @matches(each)) { listed.push((drawer, item)) }
  }

  // The page may start anywhere, if it's as full as it can be and has all of the selected drawer.
  words = lines[0].words().list()
  above = if words.find("above") is some(index) {
    words[index - 1].to_int() else panic("it isn't a number")
  } else {
    0
  }

  page = listed[above..above + min(lines.size - 3, listed.size)]
  expect listed.all(entry => entry.0 != @cursor or page.has(entry))

  below = listed.size - above - page.size
  matching = if @filter.is_empty() { "" } else { "{listed.size} of " }
  expect lines[0].starts_with("── Notebook: {matching}{seen} things seen ")
  expect if below > 0 { lines[0].contains(" {below} below ") } else { not words.has("below") }
  expect lines[1] == table_row("", "", ["Material", "Use", "Length", "Wear", "Source"])
  expect lines[2] == table_row("", "Filter:", Feature.all.map(feature => {
    if @filter.get(feature) is some(value) { "{feature.label(value)}" } else { "any" }
  }))

  for index, (drawer, item) in page {
    // A bracket only closes at the drawer's last match, and an arrow points to any off the page.
    matches = @contents[drawer].filter(each => @matches(each))
    shown = matches.filter(each => page.has((drawer, each)))
    marker = if item == shown.first() and item != matches.first() {
      "↑"
    } else if item == shown.last() and item != matches.last() {
      "↓"
    } else if item == shown.first() and drawer == @cursor {
      "▶"
    } else {
      " "
    }

    bracket = if item == matches.last() { " └" } else { " │" }
    place = if item == shown.first() { name_of(drawer) } else { bracket }
    expect lines[3 + index] == item_row("{marker} {place}", item)
  }

  rest = lines[3 + page.size..].join("").trim()
  is_nothing_found = listed.is_empty() and not @filter.is_empty()
  expect if is_nothing_found { rest.starts_with("Nothing you've seen matches") } else { rest == "" }
}

fn Model.expect_cabinets(self, screen: Frame) {
  spacing = if screen.rows >= 32 { 2 } else { 1 }
  for row in 0..5 {
    expect read_cells(screen, 2, 2 + spacing * row, 1).0 == "{row + 1}"
  }

  expect read_cells(screen, 4 + 15 * @cursor.cabinet, 2 + spacing * @cursor.row, 1).0 == "▶"
  for drawer in all_drawers {
    (text, style) = read_face(screen, drawer)
    expect style.reverse == (drawer == @cursor)

    is_open = @opened.has(drawer)
    expect (style.background == :numbered(94)) == not is_open

    marks = @contents[drawer].map(item => {
      if @filter.is_empty() { "▪" } else if @matches(item) { "●" } else { "·" }
    })

    expect (style.background == :numbered(28)) == (is_open and marks.all(mark => mark == "●"))
    expect (style.color == :numbered(220)) == (is_open and marks.has("●") and marks.has("·"))
    if @phase is :closed { continue }  // Another test reads the labels.

    expect text == if is_open { marks.join(" ") } else { "╺━╸" }
  }
}

fn keys_to_pull(from: Drawer, to: Drawer) -> List<Text> {
  var keys = List<Text>()
  for _ in from.cabinet..to.cabinet { keys.push(right) }
  for _ in to.cabinet..from.cabinet { keys.push(left) }
  for _ in from.row..to.row { keys.push(down) }
  for _ in to.row..from.row { keys.push(up) }
  keys + ["\r"]
}

// A few keys. `skill` is the chance of going straight to the drawer that holds the request.
fn Model.choose_keys(self, skill: F64, edit hand: Rng) -> List<Text> {
  if hand.chance(0.6) {
    keys = [up, down, left, right, " ", "c", "c", "c", "x", "m", "u", "l", "w", "s", "M", "W", "S"]
    return List.filled(1 + hand.below(2), "{keys[hand.below(keys.size)]}")
  }

  if @phase is :waiting(item) and hand.chance(skill) {
    return keys_to_pull(@cursor, all_drawers.filter(drawer => @contents[drawer].has(item))[0])
  }

  keys_to_pull(@cursor, all_drawers[hand.below(25)])
}

// Returns the model as it is a few keys after the end of the game.
fn expect_game_like_model(seed: Int, rows: Int, skill: F64) -> Model {
  var player = sit_down(seed, size: (80, rows)), hand = random.stream(seed, 1), turns_after_end = 0
  var model = Model {
    contents: Map.of(all_drawers, drawer => (drawer, copy game.peek(player.state.game, drawer))),
  }

  while turns_after_end < 5 {
    keys = model.choose_keys(skill, edit hand)
    screen = player.screen_after(keys.join(""))
    request: Item? = if player.state.game.stage is :searching(item) { item } else { none }
    for key in keys { model.press(key, request) }
    model.expect_screen(screen)
    if model.phase is :closed { turns_after_end += 1 }
  }

  model
}

test "the screen agrees with the model through a full day" {
  rows = each(22, 24, 31, 32, 60)
  expect expect_game_like_model(seed: rows, rows, skill: 0.7).finds == 6
}

test "the screen agrees with the model when wrong guesses end the day early" {
  expect expect_game_like_model(seed: each(1, 2), rows: 24, skill: 0.0).finds < 6
}
