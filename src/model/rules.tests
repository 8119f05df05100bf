// A plain model of what README.md and NOTES.md say. It's told what's in the drawers at the start,
// and what each customer asks for. It keeps its own cursor, filter, score, marks, questions and
// past. Keep it independent of the game's code, however alike they look.
import /src/filing { Drawer, all_drawers }
import /src/items { Feature, Item, Value }
import /src/testing/player { down, left, right, up }
import /src/testing/screen { Spot }

pub type Phase = looking | waiting(Item) | served(Item) | closed

pub data Model {
  contents: Map<Drawer, List<Item>>,
  phase: Phase = :looking,
  cursor: Drawer = Drawer { cabinet: 0, row: 0 },
  opened: Set<Drawer> = Set(),
  filter: Map<Feature, Value> = Map(),
  // The round that each filter was given when it last left "any".
  rounds: Map<Feature, List<Value?>> = Map(),
  finds: Int = 0,
  // Each wrong drawer, with the thing that was then asked for.
  mistakes: List<(Drawer, Item)> = [],
  // How the game should begin to tell of the last drawer that was pulled, if it should at all.
  message: Text? = none,
  // Where the chalk is, while it's in hand.
  chalk_at: Spot? = none,
  // Each mark, as the word that it reads.
  words: Map<Spot, Text> = Map(),
  has_written: Bool = false,
  right_at_first_call: Int = 0,
  shows_marks_at_end: Bool = false,
  // The model as it was before each step that can be taken back, the latest last.
  past: List<Model> = [],
  is_in_letter: Bool = false,
  // The last key was an Enter or Space that left the letter, or an Enter, Space or z that put down
  // the chalk.
  is_just_back: Bool = false,
  // What stands in for the second line under the cabinets.
  reply: Text? = none,
  // What each customer asked for, which z doesn't make the model forget.
  requests: Map<Int, Item> = Map(),
}

pub const filter_keys = ["m", "u", "l", "w", "s"]

// Any key, anywhere. It asks a question, is read by the letter, takes a step back or acts.
// `request` is what the game says is wanted after this key.
pub fn Model.follow_key(edit self, key: Str, request: Item?) {
  question = @question_for(key)
  (@reply, @is_just_back) = (question, false)
  if question is not none { return }
  if @is_in_letter or key == "?" {
    @is_just_back = key is "\r" | " "
    @is_in_letter = not (@is_in_letter and key is "\r" | " " | "?")
    return
  }

  had_chalk = @chalk_at is not none
  if key == "z" { @take_back() } else { @act_and_keep_step(key, request) }
  @is_just_back = had_chalk and @chalk_at is none and key is "\r" | " " | "z"
}

// The model doesn't follow a q or an n that goes ahead, so it's never given either twice in a row.
fn Model.question_for(self, key: Str) -> Text? {
  if @is_in_letter { return none }
  if key == "q" { return "Press q again to quit." }
  if key == "n" and @phase is :closed { return "Press n again for a new workshop." }
  if key is not "\r" | " " or not @is_just_back { return none }

  var trial = Model { ..self, past: [] }
  trial.act(key, none)
  if trial.opened == @opened { none } else { "Press Enter again to open {name_of(@cursor)}." }
}

fn Model.take_back(edit self) {
  match @past.pop() {
    some(before) => self = Model { ..before, past: @past, requests: @requests }
    none => @reply = "Nothing to take back."
  }
}

fn Model.act_and_keep_step(edit self, key: Str, request: Item?) {
  before = Model { ..self, past: [] }
  @act(key, request)
  if @secrets_learned() != before.secrets_learned() {
    @past.clear()
  } else if not @looks_like(before) {
    @past.push(before)
  }
}

// The drawers that have been seen, whether any request has been heard, and whether his system has
// been shown.
fn Model.secrets_learned(self) -> (Int, Bool, Bool) {
  (@opened.size, @phase is not :looking, @phase is :closed)
}

// Nothing on the screen differs, except perhaps what's selected.
fn Model.looks_like(self, other: Model) -> Bool {
  @phase == other.phase
    and @filter == other.filter
    and @words == other.words
    and (@chalk_at is none) == (other.chalk_at is none)
    and @shows_marks_at_end == other.shows_marks_at_end
    and @message == other.message
}

// Does a key's job at the cabinets, and leaves the past alone.
pub fn Model.act(edit self, key: Str, request: Item?) {
  if @chalk_at is some(spot) {
    @act_with_chalk(key, spot)
    if key != "c" { return }
  }

  if key == "k" and @phase is :closed {
    @shows_marks_at_end = @has_written and not @shows_marks_at_end
  } else if key == "k" {
    @chalk_at = (@cursor.cabinet, @cursor.row)
    @filter.clear()
  }

  if key == left { @cursor.cabinet = max(@cursor.cabinet - 1, 0) }
  if key == right { @cursor.cabinet = min(@cursor.cabinet + 1, 4) }
  if key == up { @cursor.row = max(@cursor.row - 1, 0) }
  if key == down { @cursor.row = min(@cursor.row + 1, 4) }
  if key == "\r" or key == " " { @pull() }
  if key == "c" { @call_customer(request) }
  if key == "x" { @filter.clear() }
  if filter_keys.find(key.lower_ascii()) is some(index) {
    @turn(Feature.all[index], is_forward: filter_keys.has(key))
  }
}

fn Model.act_with_chalk(edit self, key: Str, spot: Spot) {
  var cabinet = spot.0, row = spot.1
  if key == left { cabinet = max(cabinet - 1, 0) }
  if key == right { cabinet = min(cabinet + 1, 4) }
  if key == up { row = max(row - 1, -1) }
  if key == down { row = min(row + 1, 4) }
  @cursor = Drawer { cabinet, row: max(row, 0) }
  @chalk_at = if key is "k" | "\r" | " " | "c" { none } else { (cabinet, row) }

  if key == "x" { _ = @words.swap_remove(spot) }
  if filter_keys.find(key.lower_ascii()) is some(index) {
    @write(spot, Feature.all[index], is_forward: filter_keys.has(key))
  }
}

fn Model.write(edit self, spot: Spot, feature: Feature, is_forward: Bool) {
  var ring = feature.labels.map(label => "{label}")
  if not is_forward { ring.reverse() }
  @words[spot] = if @words.get(spot) is some(word) and ring.find(word) is some(position) {
    ring[(position + 1) % 5]
  } else if @things_at(spot, only_seen: true).first() is some(item) {
    "{item.label(feature)}"
  } else {
    "{["bone", "fastening", "2 in", "new", "bought"][Int(feature)]}"
  }

  @has_written = true
}

// From the top down.
fn Model.things_at(self, spot: Spot, only_seen: Bool) -> List<Item> {
  all_drawers
    .filter(drawer => drawer.cabinet == spot.0 and (spot.1 == -1 or drawer.row == spot.1))
    .filter(drawer => @opened.has(drawer) or not only_seen)
    .flat_map(drawer => copy @contents[drawer])
}

fn all_are(things: [Item], word: Str) -> Bool {
  things.all(item => Feature.all.any(feature => item.label(feature) == word))
}

// His label is found from the things alone. For a top it's what the whole cabinet has in common,
// and for a drawer it's the other thing that the drawer has in common.
pub fn Model.is_his_label(self, spot: Spot, word: Str) -> Bool {
  is_cabinets = all_are(@things_at((spot.0, -1), only_seen: false), word)
  if spot.1 == -1 { return is_cabinets }
  all_are(@things_at(spot, only_seen: false), word) and not is_cabinets
}

pub fn Model.right_marks(self) -> Int { @words.count((spot, word) => @is_his_label(spot, word)) }

pub fn Model.is_flagged(self, spot: Spot, word: Str) -> Bool {
  if @phase is :closed { return not @is_his_label(spot, word) }
  not all_are(@things_at(spot, only_seen: true), word)
}

pub fn Model.selected(self) -> Spot { @chalk_at else (@cursor.cabinet, @cursor.row) }

pub fn Model.shows_his_labels(self) -> Bool { @phase is :closed and not @shows_marks_at_end }

pub fn name_of(drawer: Drawer) -> Text { "{Char(u8('A' + drawer.cabinet))}{drawer.row + 1}" }

fn Model.pull(edit self) {
  name = name_of(@cursor)
  is_open = @opened.has(@cursor)
  match @phase {
    :served(_) | :closed if is_open => @message = none
    _ if is_open => @message = "You look through {name} again, which is free."
    :looking if @opened.size < 10 => @message = "You open {name}."
    :waiting(item) if @contents[@cursor].has(item) => {
      @message = none
      @phase = :served(item)
      @finds += 1
    }
    :waiting(item) => {
      @message = "It isn't in {name}, and that costs a point."
      @mistakes.push((@cursor, item))
    }
    :looking => return @refuse("You have no looks left")
    :served(_) => return @refuse("Nobody is waiting")
    :closed => return @refuse("The day is over")
  }

  @opened.add(@cursor)
  @filter.clear()
}

fn Model.refuse(edit self, reason: Str) { @message = "{reason}, so {name_of(@cursor)} stays shut." }

fn Model.call_customer(edit self, request: Item?) {
  if @phase is :waiting(_) | :closed or @opened.size < 10 { return }
  if @phase is :looking { @right_at_first_call = @right_marks() }
  @message = none
  @filter.clear()
  if @finds == 6 or @opened.size == 25 {
    @phase = :closed
    return
  }

  item = request else panic("no customer came")
  expect all_drawers.any(drawer => @contents[drawer].has(item))
  expect all_drawers.all(drawer => not (@opened.has(drawer) and @contents[drawer].has(item)))
  expect @requests.get_or_insert(@finds, item) == item
  @phase = :waiting(item)
}

fn Model.turn(edit self, feature: Feature, is_forward: Bool) {
  first = match @phase {
    :waiting(item) => item.value(feature)
    else => if @opened.has(@cursor) { @contents[@cursor][0].value(feature) } else { 0 }
  }

  if not @filter.has(feature) {
    @rounds[feature] = [none]
    for offset in 0..5 { @rounds[feature].push((first + offset) % 5) }
  }

  var ring = copy @rounds[feature]
  if not is_forward { ring.reverse() }
  position = ring.find(@filter.get(feature)) else panic("the ring has every value")
  match ring[(position + 1) % 6] {
    some(value) => @filter[feature] = value
    none => _ = @filter.swap_remove(feature)
  }
}

pub fn Model.matches(self, item: Item) -> Bool {
  @filter.all((feature, value) => item.value(feature) == value)
}

pub fn Model.score(self) -> Int { 3 * @finds - @mistakes.size }

pub fn Model.verdict(self) -> Str {
  has_cabinets = @mistakes.all(((drawer, item)) => {
    @things_at((drawer.cabinet, -1), only_seen: false).has(item)
  })

  match @mistakes.size {
    0 => "Forty years, and nobody else ever saw it. The shop is yours."
    1 | 2 => "Nearly as I'd have done it. You'll make a journeyman."
    3..=6 if has_cabinets => "You have the cabinets, I think. Now mind the drawers."
    3..=6 => "Not bad, but be sure of the cabinet before the drawer."
    else => "I could hear the rummaging from my garden."
  }
}
