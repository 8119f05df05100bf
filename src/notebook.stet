// The things seen so far, and the filter that the player reads them through.
import ./filing { Drawer }
import ./game { Game }
import ./items { Feature, Item, Value, feature_count, value_count }

pub data Entry { drawer: Drawer, item: Item }

// The value that a thing must have, and the one that this round of values began with.
pub data Choice { value: Value, first: Value }

// A choice for each feature, or none if any value will do.
pub data Filter { choices: [Choice?; feature_count] = [none; feature_count] }

pub fn Filter.value(self, feature: Feature) -> Value? { @choices[Int(feature)]?.value }

pub fn Filter.is_set(self) -> Bool {
  claim result == any index in 0..feature_count { @choices[index] is not none }

  @choices.any(choice => choice is not none)
}

// The item has every value that's been chosen.
pub spec fn Filter.is_met_by(self, item: Item) -> Bool {
  every index in 0..feature_count {
    if @choices[index] is some(choice) { item.values[index] == choice.value }
  }
}

pub fn Filter.accepts(self, item: Item) -> Bool {
  claim result == @is_met_by(item)

  Feature.all.all(feature => @value(feature) is none or @value(feature) == item.value(feature))
}

// Steps around a round of "any" and then each value. A round that leaves "any" now begins with
// `first`, and keeps that order until it's back at "any".
pub fn Filter.turn(edit self, feature: Feature, step: i8, first: Value = 0) {
  edit choice = @choices[Int(feature)]
  start = choice?.first else first
  position = if choice is some(chosen) {
    (chosen.value - start).floor_mod(value_count) + 1
  } else {
    0
  }

  next = (position + step).floor_mod(value_count + 1)
  choice = if next == 0 {
    none
  } else {
    Choice { value: (start + next - 1) % value_count, first: start }
  }
}

// A claim can't call a method that edits, so claims call this.
pub fn Filter.turned(self, feature: Feature, step: i8, first: Value) -> Filter {
  var after = self
  after.turn(feature, step, first)
  after
}

// From "any", six presses of one key show each value once and then "any". Each press has its own
// `first`, since the player may move in between.
pub proof fn six_turns_make_a_round(start: Filter, feature: Feature, step: i8, firsts: [Value; 6]) {
  require start.value(feature) is none and step is 1 | -1

  spec one = start.turned(feature, step, firsts[0])
  spec two = one.turned(feature, step, firsts[1])
  spec three = two.turned(feature, step, firsts[2])
  spec four = three.turned(feature, step, firsts[3])
  spec five = four.turned(feature, step, firsts[4])
  claim every value: Value {
    any filter in [one, two, three, four, five] { filter.value(feature) == value }
  }

  claim five.turned(feature, step, firsts[5]) == start
}

// Going forward and going back follow the same round, wherever the player moves in between.
pub proof fn turning_back_retraces(start: Filter, feature: Feature, step: i8, firsts: [Value; 2]) {
  require step is 1 | -1

  spec next = start.turned(feature, step, firsts[0])
  claim if next.value(feature) is not none { next.turned(feature, -step, firsts[1]) == start }
}

spec fn belongs(entry: Entry, game: Game, filter: Filter) -> Bool {
  game.has_seen(entry.item, entry.drawer) and filter.is_met_by(entry.item)
}

// What has been seen and passes the filter, in the order of the drawers.
pub fn entries(game: Game, filter: Filter = Filter {}) -> List<Entry> {
  claim every entry: Entry { result.has(entry) == belongs(entry, game, filter) }

  var found = List<Entry>()
  for done, drawer in filing.all_drawers {
    invariant every entry: Entry {
      found.has(entry)
        == (filing.all_drawers[..done].has(entry.drawer) and belongs(entry, game, filter))
    }

    contents = game.seen_in(drawer) else continue
    spec earlier = found
    for index, item in contents {
      invariant every entry: Entry {
        found.has(entry)
          == (earlier.has(entry)
            or (entry.drawer == drawer
              and contents[..index].has(entry.item)
              and filter.is_met_by(entry.item)))
      }

      if filter.accepts(item) { found.push(Entry { drawer, item }) }
    }
  }

  found
}

// Where a page of `height` entries begins, so that the cursor's drawer is in the middle of it.
pub fn page_start(listed: [Entry], cursor: Drawer, height: Size) -> Size {
  earlier = listed.count(entry => entry.drawer < cursor)
  own = listed.count(entry => entry.drawer == cursor)
  (earlier - (height - own) / 2).clamp(0, max(listed.size - height, 0))
}
