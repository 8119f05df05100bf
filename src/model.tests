// Plays whole games from the keyboard, and compares each screen with a plain model of what
// README.md and NOTES.md say. The model is told what's in the drawers at the start, and what each
// customer asks for. It keeps its own cursor, filter, score, marks, questions and past.
import random { Rng }
import extra/tui { Frame }
import ./filing { Drawer, all_drawers }
import ./game
import ./items { Feature, Item, Value }
import ./testing/player { Player, arrows_between, down, left, right, sit_down, up }
import ./testing/screen { Spot, line_of_bases, line_of_row, read_cells, read_face, read_outline }

type Phase = looking | waiting(Item) | served(Item) | closed

type Model {
  contents: Map<Drawer, List<Item>>,
  phase: Phase = :looking,
  cursor: Drawer = Drawer { cabinet: 0, row: 0 },
  opened: Set<Drawer> = Set(),
  filter: Map<Feature, Value> = Map(),
  // The round that each filter was given when it last left "any".
  rounds: Map<Feature, List<Value?>> = Map(),
  finds: Int = 0,
  // Each wrong drawer, with the thing that was then asked for.
  mistakes: List<(Drawer, Item)> = [],
  // How the game should begin to tell of the last drawer that was pulled, if it should at all.
  message: Text? = none,
  // Where the chalk is, while it's in hand.
  chalk_at: Spot? = none,
  // Each mark, as the word that it reads.
  words: Map<Spot, Text> = Map(),
  has_written: Bool = false,
  right_at_first_call: Int = 0,
  shows_marks_at_end: Bool = false,
  // The model as it was before each step that can be taken back, the latest last.
  past: List<Model> = [],
  is_in_letter: Bool = false,
  // The last key was an Enter or Space that left the letter, or an Enter, Space or z that put down
  // the chalk.
  is_just_back: Bool = false,
  // What stands in for the second line under the cabinets.
  reply: Text? = none,
  // What each customer asked for, which z doesn't make the model forget.
  requests: Map<Int, Item> = Map(),
}

const filter_keys = ["m", "u", "l", "w", "s"]

// Any key, anywhere. It asks a question, is read by the letter, takes a step back or acts.
// `request` is what the game says is wanted after this key.
fn Model.follow_key(edit self, key: Str, request: Item?) {
  question = @question_for(key)
  (@reply, @is_just_back) = (question, false)
  if question is not none { return }
  if @is_in_letter or key == "?" {
    @is_just_back = key is "\r" | " "
    @is_in_letter = not (@is_in_letter and key is "\r" | " " | "?")
    return
  }

  had_chalk = @chalk_at is not none
  if key == "z" { @take_back() } else { @act_and_keep_step(key, request) }
  @is_just_back = had_chalk and @chalk_at is none and key is "\r" | " " | "z"
}

// The model doesn't follow a q or an n that goes ahead, so it's never given either twice in a row.
fn Model.question_for(self, key: Str) -> Text? {
  if @is_in_letter { return none }
  if key == "q" { return "Press q again to quit." }
  if key == "n" and @phase is :closed { return "Press n again for a new workshop." }
  if key is not "\r" | " " or not @is_just_back { return none }

  var trial = Model { ..self, past: [] }
  trial.act(key, none)
  if trial.opened == @opened { none } else { "Press Enter again to open {name_of(@cursor)}." }
}

fn Model.take_back(edit self) {
  match @past.pop() {
    some(before) => self = Model { ..before, past: @past, requests: @requests }
    none => @reply = "Nothing to take back."
  }
}

fn Model.act_and_keep_step(edit self, key: Str, request: Item?) {
  before = Model { ..self, past: [] }
  @act(key, request)
  if @secrets_learned() != before.secrets_learned() {
    @past.clear()
  } else if not @looks_like(before) {
    @past.push(before)
  }
}

// The drawers that have been seen, whether any request has been heard, and whether his system has
// been shown.
fn Model.secrets_learned(self) -> (Int, Bool, Bool) {
  (@opened.size, @phase is not :looking, @phase is :closed)
}

// Nothing on the screen differs, except perhaps what's selected.
fn Model.looks_like(self, other: Model) -> Bool {
  @phase == other.phase
    and @filter == other.filter
    and @words == other.words
    and (@chalk_at is none) == (other.chalk_at is none)
    and @shows_marks_at_end == other.shows_marks_at_end
    and @message == other.message
}

// Does a key's job at the cabinets, and leaves the past alone.
fn Model.act(edit self, key: Str, request: Item?) {
  if @chalk_at is some(spot) {
    @act_with_chalk(key, spot)
    if key != "c" { return }
  }

  if key == "k" and @phase is :closed {
    @shows_marks_at_end = @has_written and not @shows_marks_at_end
  } else if key == "k" {
    @chalk_at = (@cursor.cabinet, @cursor.row)
    @filter.clear()
  }

  if key == left { @cursor.cabinet = max(@cursor.cabinet - 1, 0) }
  if key == right { @cursor.cabinet = min(@cursor.cabinet + 1, 4) }
  if key == up { @cursor.row = max(@cursor.row - 1, 0) }
  if key == down { @cursor.row = min(@cursor.row + 1, 4) }
  if key == "\r" or key == " " { @pull() }
  if key == "c" { @call_customer(request) }
  if key == "x" { @filter.clear() }
  if filter_keys.find(key.lower_ascii()) is some(index) {
    @turn(Feature.all[index], is_forward: filter_keys.has(key))
  }
}

fn Model.act_with_chalk(edit self, key: Str, spot: Spot) {
  var cabinet = spot.0, row = spot.1
  if key == left { cabinet = max(cabinet - 1, 0) }
  if key == right { cabinet = min(cabinet + 1, 4) }
  if key == up { row = max(row - 1, -1) }
  if key == down { row = min(row + 1, 4) }
  @cursor = Drawer { cabinet, row: max(row, 0) }
  @chalk_at = if key is "k" | "\r" | " " | "c" { none } else { (cabinet, row) }

  if key == "x" { _ = @words.swap_remove(spot) }
  if filter_keys.find(key.lower_ascii()) is some(index) {
    @write(spot, Feature.all[index], is_forward: filter_keys.has(key))
  }
}

fn Model.write(edit self, spot: Spot, feature: Feature, is_forward: Bool) {
  var ring = feature.labels.map(label => "{label}")
  if not is_forward { ring.reverse() }
  @words[spot] = if @words.get(spot) is some(word) and ring.find(word) is some(position) {
    ring[(position + 1) % 5]
  } else if @things_at(spot, only_seen: true).first() is some(item) {
    "{item.label(feature)}"
  } else {
    "{["bone", "fastening", "2 in", "new", "bought"][Int(feature)]}"
  }

  @has_written = true
}

// From the top down.
fn Model.things_at(self, spot: Spot, only_seen: Bool) -> List<Item> {
  all_drawers
    .filter(drawer => drawer.cabinet == spot.0 and (spot.1 == -1 or drawer.row == spot.1))
    .filter(drawer => @opened.has(drawer) or not only_seen)
    .flat_map(drawer => copy @contents[drawer])
}

fn all_are(things: [Item], word: Str) -> Bool {
  things.all(item => Feature.all.any(feature => item.label(feature) == word))
}

// His label is found from the things alone. For a top it's what the whole cabinet has in common,
// and for a drawer it's the other thing that the drawer has in common.
fn Model.is_his_label(self, spot: Spot, word: Str) -> Bool {
  is_cabinets = all_are(@things_at((spot.0, -1), only_seen: false), word)
  if spot.1 == -1 { return is_cabinets }
  all_are(@things_at(spot, only_seen: false), word) and not is_cabinets
}

fn Model.right_marks(self) -> Int { @words.count((spot, word) => @is_his_label(spot, word)) }

fn Model.is_flagged(self, spot: Spot, word: Str) -> Bool {
  if @phase is :closed { return not @is_his_label(spot, word) }
  not all_are(@things_at(spot, only_seen: true), word)
}

fn Model.selected(self) -> Spot { @chalk_at else (@cursor.cabinet, @cursor.row) }

fn Model.shows_his_labels(self) -> Bool { @phase is :closed and not @shows_marks_at_end }

fn name_of(drawer: Drawer) -> Text { "{Char(u8('A' + drawer.cabinet))}{drawer.row + 1}" }

fn Model.pull(edit self) {
  name = name_of(@cursor)
  is_open = @opened.has(@cursor)
  match @phase {
    :served(_) | :closed if is_open => @message = none
    _ if is_open => @message = "You look through {name} again, which is free."
    :looking if @opened.size < 10 => @message = "You open {name}."
    :waiting(item) if @contents[@cursor].has(item) => {
      @message = none
      @phase = :served(item)
      @finds += 1
    }
    :waiting(item) => {
      @message = "It isn't in {name}, and that costs a point."
      @mistakes.push((@cursor, item))
    }
    :looking => return @refuse("You have no looks left")
    :served(_) => return @refuse("Nobody is waiting")
    :closed => return @refuse("The day is over")
  }

  @opened.add(@cursor)
  @filter.clear()
}

fn Model.refuse(edit self, reason: Str) { @message = "{reason}, so {name_of(@cursor)} stays shut." }

fn Model.call_customer(edit self, request: Item?) {
  if @phase is :waiting(_) | :closed or @opened.size < 10 { return }
  if @phase is :looking { @right_at_first_call = @right_marks() }
  @message = none
  @filter.clear()
  if @finds == 6 or @opened.size == 25 {
    @phase = :closed
    return
  }

  item = request else panic("no customer came")
  expect all_drawers.any(drawer => @contents[drawer].has(item))
  expect all_drawers.all(drawer => not (@opened.has(drawer) and @contents[drawer].has(item)))
  expect @requests.get_or_insert(@finds, item) == item
  @phase = :waiting(item)
}

fn Model.turn(edit self, feature: Feature, is_forward: Bool) {
  first = match @phase {
    :waiting(item) => item.value(feature)
    else => if @opened.has(@cursor) { @contents[@cursor][0].value(feature) } else { 0 }
  }

  if not @filter.has(feature) {
    @rounds[feature] = [none]
    for offset in 0..5 { @rounds[feature].push((first + offset) % 5) }
  }

  var ring = copy @rounds[feature]
  if not is_forward { ring.reverse() }
  position = ring.find(@filter.get(feature)) else panic("the ring has every value")
  match ring[(position + 1) % 6] {
    some(value) => @filter[feature] = value
    none => _ = @filter.swap_remove(feature)
  }
}

fn Model.matches(self, item: Item) -> Bool {
  @filter.all((feature, value) => item.value(feature) == value)
}

fn Model.score(self) -> Int { 3 * @finds - @mistakes.size }

fn Model.verdict(self) -> Str {
  has_cabinets = @mistakes.all(((drawer, item)) => {
    @things_at((drawer.cabinet, -1), only_seen: false).has(item)
  })

  match @mistakes.size {
    0 => "Forty years, and nobody else ever saw it. The shop is yours."
    1 | 2 => "Nearly as I'd have done it. You'll make a journeyman."
    3..=6 if has_cabinets => "You have the cabinets, I think. Now mind the drawers."
    3..=6 => "Not bad, but be sure of the cabinet before the drawer."
    else => "I could hear the rummaging from my garden."
  }
}

// A row of the notebook, or the request above it, with every column in its place.
fn table_row(place: Str, name: Str, labels: [Text]) -> Text {
  "{place.pad_end(6)}{name.pad_end(15)}{labels.map(label => label.pad_end(11)).join("")}".trim_end()
}

fn item_row(place: Str, item: Item) -> Text {
  table_row(place, item.name(), Feature.all.map(feature => "{item.label(feature)}"))
}

fn Model.expect_screen(self, screen: Frame) {
  text = screen.text()
  expect not text.contains("…")

  // There's a margin of one column.
  lines = text.lines().map(line => "{line.trim_prefix(" ").trim_end()}")
  expect lines[0].ends_with(match @phase {
    :looking if @opened.size == 9 => " 1 look left"
    :looking => " {10 - @opened.size} looks left"
    else => " Found {@finds} of 6   Score {@score()}"
  })

  @expect_cabinets(screen)
  @expect_tops(screen)
  below_cabinets = line_of_bases(screen) + 1
  var story_end = below_cabinets + 2
  if @phase is :closed and @has_written {
    expect lines[story_end]
      == "Your chalk: {@right_marks()} of 30 right, and {@right_at_first_call} before the first customer."
    story_end += 1
  }

  expect lines[story_end] == match @phase {
    :looking => ""
    :waiting(item) => item_row("Find:", item)
    :served(item) => item_row("Found", item)
    :closed => match @message {
      some(message) => "{message} Press n for a new workshop, or q to quit."
      none => "Press n for a new workshop, or q to quit."
    }
  }

  @expect_story(lines[below_cabinets], lines[below_cabinets + 1])
  keys = @key_lines()
  @expect_notebook(lines[story_end + 1..screen.rows - keys.size])
  expect lines[screen.rows - keys.size..screen.rows] == keys
}

fn Model.key_lines(self) -> List<Text> {
  if @chalk_at is not none {
    return [
      " Chalk in hand   mulws write or step on  MULWS step back  x rub out  z undo",
      "←↑↓→ move, up to the tops  k, Enter or Space put down  c call  ? help  q quit",
    ]
  }

  middle = match @phase {
    :closed if @shows_marks_at_end => "mulws filter  x clear  k labels  n new"
    :closed if @has_written => "mulws filter  x clear  k chalk  n new"
    :closed => "m u l w s filter  x clear  n new game"
    else => "mulws filter  x clear  k chalk  c call"
  }

  ["←↑↓→ move  Enter open  {middle}  ? help  q quit"]
}

fn Model.expect_story(self, event: Str, advice: Str) {
  if @reply is some(reply) { expect advice == reply } else { @expect_advice(advice) }
  match @phase {
    :looking => expect event.starts_with(@message else "Nothing is labeled")
    :waiting(_) => expect event.contains(" comes in.")
    :served(item) => expect match @message {
      some(message) => event == message
      none => event.ends_with(" is glad of the {item.name()}. You earn 3 points.")
    }
    :closed => {
      shown = if @shows_marks_at_end { "Your chalk" } else { "His system" }
      expect event.starts_with("You scored {@score()} out of 18, with {@mistakes.size} wrong")
      expect event.ends_with(" {shown} is shown above.")
    }
  }
}

fn Model.expect_advice(self, advice: Str) {
  expect match @phase {
    :looking if @opened.size == 10 => advice.starts_with("Study your notebook, then press c")
    :looking if @chalk_at is not none => advice.starts_with("Write a guess with m, u, l, w or s")
    :looking if @opened.size == 0 => advice.starts_with("Choose a drawer with the arrows")
    :looking => advice.starts_with("Filter with m, u, l, w or s")
    :waiting(_) => advice.starts_with(@message else "Which drawer is it in?")
    :served(_) if @finds == 6 => advice.starts_with("That was the last customer.")
    :served(_) if @opened.size == 25 => advice.starts_with("Every drawer is open")
    :served(_) => advice.starts_with("Press c to call the next customer.")
    :closed => advice == "He sends word: \"{@verdict()}\""
  }
}

fn Model.expect_notebook(self, lines: [Text]) {
  var listed = List<(Drawer, Item)>(), seen = 0
  for drawer in all_drawers.filter(each => @opened.has(each)) {
    seen += @contents[drawer].size
    for item in @contents[drawer].filter(each => @matches(each)) { listed.push((drawer, item)) }
  }

  // The page may start anywhere, if it's as full as it can be and has all of the selected drawer.
  words = lines[0].words().list()
  above = if words.find("above") is some(index) {
    words[index - 1].to_int() else panic("it isn't a number")
  } else {
    0
  }

  page = listed[above..above + min(lines.size - 3, listed.size)]
  expect listed.all(entry => entry.0 != @cursor or page.has(entry))

  below = listed.size - above - page.size
  matching = if @filter.is_empty() { "" } else { "{listed.size} of " }
  expect lines[0].starts_with("── Notebook: {matching}{seen} things seen ")
  expect if below > 0 { lines[0].contains(" {below} below ") } else { not words.has("below") }
  expect lines[1] == table_row("", "", ["Material", "Use", "Length", "Wear", "Source"])
  expect lines[2] == table_row("", "Filter:", Feature.all.map(feature => {
    if @filter.get(feature) is some(value) { "{feature.label(value)}" } else { "any" }
  }))

  for index, (drawer, item) in page {
    // A bracket only closes at the drawer's last match, and an arrow points to any off the page.
    matches = @contents[drawer].filter(each => @matches(each))
    shown = matches.filter(each => page.has((drawer, each)))
    marker = if item == shown.first() and item != matches.first() {
      "↑"
    } else if item == shown.last() and item != matches.last() {
      "↓"
    } else if item == shown.first() and (drawer.cabinet, drawer.row) == @selected() {
      "▶"
    } else {
      " "
    }

    bracket = if item == matches.last() { " └" } else { " │" }
    place = if item == shown.first() { name_of(drawer) } else { bracket }
    expect lines[3 + index] == item_row("{marker} {place}", item)
  }

  rest = lines[3 + page.size..].join("").trim()
  is_nothing_found = listed.is_empty() and not @filter.is_empty()
  expect if is_nothing_found { rest.starts_with("Nothing you've seen matches") } else { rest == "" }
}

fn Model.expect_cabinets(self, screen: Frame) {
  for row in 0..5 {
    expect read_cells(screen, 2, line_of_row(screen, row), 1).0 == "{row + 1}"
  }

  selected = @selected()
  expect read_outline(screen, selected).before == '▶'
  for drawer in all_drawers {
    (text, style) = read_face(screen, drawer)
    spot: Spot = (drawer.cabinet, drawer.row)
    expect style.reverse == (spot == selected)

    is_open = @opened.has(drawer)
    expect (style.background == :numbered(94)) == not is_open

    marks = @contents[drawer].map(item => {
      if @filter.is_empty() { "▪" } else if @matches(item) { "●" } else { "·" }
    })

    expect (style.background == :numbered(28)) == (is_open and marks.all(mark => mark == "●"))
    expect (style.color == :numbered(220)) == (is_open and marks.has("●") and marks.has("·"))
    if @shows_his_labels() {
      expect @is_his_label(spot, text)
    } else if @words.get(spot) is some(word) and (@filter.is_empty() or not is_open) {
      (start, end) = if is_open { ("▪", "▪") } else { ("╺", "╸") }
      inside =
        text.strip_prefix(start)?.strip_suffix(if @is_flagged(spot, word) { "✗" } else { end })
      expect inside?.replace("━", "").trim() == word
    } else {
      expect text == if is_open { marks.join(" ") } else { "╺━╸" }
    }
  }
}

fn Model.expect_tops(self, screen: Frame) {
  for cabinet, letter in ["A", "B", "C", "D", "E"] {
    spot: Spot = (cabinet, -1)
    top = read_outline(screen, spot)
    text = top.front.replace("━", "").trim()
    corner: Char = if spot == @selected() { '◀' } else { '┓' }
    if @shows_his_labels() {
      expect text.starts_with("{letter} ")
        and @is_his_label(spot, text[2..])
        and top.after == corner
    } else if @words.get(spot) is some(word) {
      expect text == "{letter} {word}"
      expect top.after == if @is_flagged(spot, word) { '✗' } else { corner }
    } else {
      expect text == letter and top.after == corner
    }
  }
}

fn keys_to_pull(from: Drawer, to: Drawer) -> List<Text> {
  arrows_between((from.cabinet, from.row), (to.cabinet, to.row)) + ["\r"]
}

// A few keys. `skill` is the chance of going straight to the drawer that holds the request.
fn Model.choose_keys(self, skill: F64, edit hand: Rng) -> List<Text> {
  if hand.chance(0.6) {
    keys = [up, down, left, right, " ", "c", "c", "c", "x", "m", "u", "l", "w", "s", "M", "W", "S"]
    return List.filled(1 + hand.below(2), "{keys[hand.below(keys.size)]}")
  }

  if @phase is :waiting(item) and hand.chance(skill) {
    return keys_to_pull(@cursor, all_drawers.filter(drawer => @contents[drawer].has(item))[0])
  }

  keys_to_pull(@cursor, all_drawers[hand.below(25)])
}

// The presses that leave his label on this spot, where the chalk is.
fn Model.keys_to_be_right(self, spot: Spot) -> List<Text> {
  for key in filter_keys {
    var trial = copy self
    for presses in 1..=5 {
      trial.act(key, none)
      if trial.is_his_label(spot, trial.words[spot]) { return List.filled(presses, "{key}") }
    }
  }

  panic("no key writes his label")
}

// A few keys for a player who likes the chalk, and is sometimes right.
fn Model.choose_chalk_keys(self, edit hand: Rng) -> List<Text> {
  spot = @chalk_at else return ["k"]
  if hand.chance(0.25) { return @keys_to_be_right(spot) }
  keys = [up, up, up, down, left, right, "x", "k", "m", "u", "l", "w", "s", "M", "U", "L", "W", "S"]
  List.filled_by(1 + hand.below(4), _ => "{keys[hand.below(keys.size)]}")
}

// A few keys for a player whose fingers slip: some way out of the letter or the chalk, or none, and
// then keys that may ask a question or answer one.
fn choose_slips(edit hand: Rng) -> List<Text> {
  ways_back = ["x", "?\r", "? ", "??", "?z\r", "k\r", "k ", "kk", "kz", "kmzz", "k?\r\r"]
  slips = ["\r", " ", "\r\r", "\r ", " \r", "\rz", "\rp\r", "p\r", "q", "n", "qn\r", "\rqz"]
  keys = "{ways_back[hand.below(ways_back.size)]}{slips[hand.below(slips.size)]}"
  keys.char_list().map(key => "{key}")
}

fn model_of(player: Player) -> Model {
  Model {
    contents: Map.of(all_drawers, drawer => (drawer, copy game.peek(player.now().game, drawer))),
  }
}

// Types the keys in one burst, and compares the screen with the model.
fn press_in_both(edit player: Player, edit model: Model, keys: [Text]) {
  screen = player.screen_after(keys.join(""))
  request: Item? = if player.now().game.stage is :searching(item) { item } else { none }
  for key in keys { model.follow_key(key, request) }
  model.expect_screen(screen)
  expect not player.has_quit()
}

// How a player plays. Each share is of the turns that the one before it leaves.
data Habits {
  // The chance of going straight to the drawer that holds the request.
  skill: F64,
  slipping: F64? = none,
  undoing: F64? = none,
  chalking: F64? = none,
}

// The keys of one turn.
fn Model.choose_turn(self, habits: Habits, edit hand: Rng) -> List<Text> {
  if habits.slipping is some(share) and hand.chance(share) {
    choose_slips(edit hand)
  } else if habits.undoing is some(share) and hand.chance(share) {
    List.filled(1 + hand.below(3), "z")
  } else if habits.chalking is some(share) and hand.chance(share) {
    @choose_chalk_keys(edit hand)
  } else {
    @choose_keys(habits.skill, edit hand)
  }
}

// With marks there's more to try after closing up: swapping the labels, and then filtering, pulling
// and taking steps back while the marks and their flags show.
const turns_to_review_marks = 25

// Returns the model as it is some turns after the end of the game.
fn expect_game_like_model(seed: Int, rows: Int, habits: Habits, turns_after_end: Int = 5) -> Model {
  var player = sit_down(seed, size: (80, rows)), hand = random.stream(seed, 1)
  var model = model_of(player), turns_closed = 0
  while turns_closed < turns_after_end {
    press_in_both(edit player, edit model, model.choose_turn(habits, edit hand))
    if model.phase is :closed { turns_closed += 1 }
  }

  model
}

test "the screen agrees with the model through a full day" {
  rows = each(22, 24, 31, 32, 60)
  expect expect_game_like_model(seed: rows, rows, Habits { skill: 0.7 }).finds == 6
}

test "the screen agrees with the model when wrong guesses end the day early" {
  expect expect_game_like_model(seed: each(1, 2), rows: 24, Habits { skill: 0.0 }).finds < 6
}

test "the screen agrees with the model through a day with the chalk" {
  rows = each(22, 23, 32)
  habits = Habits { skill: 0.7, chalking: 0.5 }
  model =
    expect_game_like_model(seed: 100 + rows, rows, habits, turns_after_end: turns_to_review_marks)

  // Otherwise the counts and the flags at the end would hardly have been tried.
  expect model.right_at_first_call > 0 and model.right_marks() != model.right_at_first_call
  expect 0 < model.right_marks() < model.words.size
}

test "the screen agrees with the model through a day of taking steps back" {
  seed = each(0..4)
  habits = Habits { skill: 0.7, chalking: 0.25, undoing: 0.3 }
  model = expect_game_like_model(seed, rows: 22, habits, turns_after_end: turns_to_review_marks)
  expect model.finds == 6
}

test "the screen agrees with the model through a day of slips" {
  seed = each(0..6)
  habits = Habits { skill: 0.7, chalking: 0.1, undoing: 0.1, slipping: 0.4 }
  _ = expect_game_like_model(seed, rows: 22, habits, turns_after_end: turns_to_review_marks)
}

// A day in which the player opens up to this many wrong drawers, spread over the customers. One of
// them may stray, and the rest are in the cabinet that holds the request.
fn day_of_mistakes(seed: Int, mistakes: Int, strays: Bool) -> Model {
  var player = sit_down(seed, size: (80, 22)), hand = random.stream(seed, 1)
  var model = model_of(player), drawers = copy all_drawers
  hand.shuffle(edit drawers)
  for drawer in drawers[..10] {
    press_in_both(edit player, edit model, keys_to_pull(model.cursor, drawer))
  }

  stray_turn = hand.below(3)
  while model.phase is not :closed {
    if model.phase is not :waiting(_) {
      press_in_both(edit player, edit model, ["c"])
      continue
    }

    home = player.right_drawer()
    is_stray = strays and model.mistakes.size == stray_turn
    wrong = drawers.first_where(drawer => {
      drawer != home
        and not model.opened.has(drawer)
        and (drawer.cabinet != home.cabinet) == is_stray
    })

    errs = model.mistakes.size < mistakes and hand.chance(0.8)
    drawer = if errs { wrong else home } else { home }
    press_in_both(edit player, edit model, keys_to_pull(model.cursor, drawer))
  }

  model
}

test "his verdict agrees with the model, wherever and whenever the mistakes were made" {
  var verdicts = Set<Text>()
  for seed in 0..27 {
    verdicts.add(day_of_mistakes(seed, mistakes: seed % 9, strays: seed % 2 == 0).verdict())
  }

  expect verdicts.size == 5
}
