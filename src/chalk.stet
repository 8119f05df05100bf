// The player's guesses, chalked on the drawers and on the cabinets' tops.
import ./filing { Drawer, System, side }
import ./game { Game }
import ./items { Feature, Item, Value, value_count }
import ./places { Place, all_places }

// One value of one feature, such as "gift" or "9 in".
pub data Mark { feature: Feature, value: Value }

pub fn Mark.label(self) -> Str { @feature.label(@value) }

fn Mark.fits(self, item: Item) -> Bool { item.value(@feature) == @value }

pub type Chalk {
  pub readonly marks: Map<Place, Mark> = Map(),
  // The marks as they stood when the first customer was called.
  pub readonly early_marks: Map<Place, Mark> = Map(),
  // A mark has been written, even if it's since been rubbed out.
  pub readonly is_used: Bool = false,
}

// How many marks are right, and how many were when the first customer was called.
pub data Tally { right: Size, right_early: Size }

pub fn Chalk.new() -> Chalk { Chalk {} }

pub fn Chalk.mark(self, place: Place) -> Mark? { @marks.get(place) }

// Steps a mark that's already of this feature. Any other is replaced by a value that's been seen
// there, or else by the feature's first.
pub fn Chalk.write(edit self, game: Game, place: Place, feature: Feature, step: i8) {
  claim @is_used and @mark(place)?.feature == feature and @differs_only_at(old self, place)

  value = if @mark(place) is some(mark) and mark.feature == feature {
    (mark.value + step).floor_mod(value_count)
  } else if first_seen(game, place) is some(item) {
    item.value(feature)
  } else {
    0
  }

  @marks[place] = Mark { feature, value }
  @is_used = true
}

pub fn Chalk.rub_out(edit self, place: Place) {
  claim @is_used == old @is_used and @mark(place) is none and @differs_only_at(old self, place)

  _ = @marks.swap_remove(place)
}

pub spec fn Chalk.differs_only_at(self, before: Chalk, place: Place) -> Bool {
  identical(@early_marks, before.early_marks) and every other: Place {
    if other != place { @marks.get(other) == before.marks.get(other) }
  }
}

pub fn Chalk.keep_early_marks(edit self) { @early_marks = @marks }

pub fn Chalk.tally(self, system: System) -> Tally {
  Tally { right: count_right(@marks, system), right_early: count_right(@early_marks, system) }
}

fn count_right(marks: Map<Place, Mark>, system: System) -> Size {
  claim result == right_count(marks, system)

  all_places.count(place => marks.get(place) is some(mark) and mark.is_right(system, place))
}

pub spec fn right_count(marks: Map<Place, Mark>, system: System) -> Int {
  all_places.count(place => marks.get(place) is some(mark) and is_his_label(system, place, mark))
}

// The mark is of the feature that sorts there, and has the value that stands in that position.
pub spec fn is_his_label(system: System, place: Place, mark: Mark) -> Bool {
  order = system.orders[Int(mark.feature)]
  match place {
    :top(cabinet) => mark.feature == system.cabinets_by and order[cabinet] == mark.value
    :drawer(drawer) =>
      mark.feature == system.drawers_by[drawer.cabinet] and order[drawer.row] == mark.value
  }
}

// Only his label is right, though a cabinet's is also true of everything in each of its drawers.
pub fn Mark.is_right(self, system: System, place: Place) -> Bool {
  claim result == is_his_label(system, place, self)

  self == match place {
    :top(cabinet) => Mark { feature: system.cabinets_by, value: system.cabinet_value(cabinet) }
    :drawer(drawer) => Mark {
      feature: system.drawers_by[drawer.cabinet],
      value: system.drawer_value(drawer),
    }
  }
}

// The player has seen a thing in that drawer, or anywhere in that cabinet, that lacks the value.
pub spec fn has_seen_misfit(game: Game, place: Place, mark: Mark) -> Bool {
  any drawer in game.opened {
    (place == :drawer(drawer) or place == :top(drawer.cabinet))
      and game.seen_in(drawer) is some(contents)
      and any item in contents { item.values[Int(mark.feature)] != mark.value }
  }
}

pub fn Mark.is_contradicted(self, game: Game, place: Place) -> Bool {
  claim result == has_seen_misfit(game, place, self)

  // A flag never talks the player out of a right guess.
  claim if result { not is_his_label(game.hidden_system(), place, self) }

  game.opened.any(drawer => {
    place.covers(drawer)
      and game.seen_in(drawer) is some(contents)
      and contents.any(item => not @fits(item))
  })
}

// The first thing in the drawer, or for a top, in the cabinet's topmost opened drawer.
fn first_seen(game: Game, place: Place) -> Item? {
  match place {
    :drawer(drawer) => (try game.seen_in(drawer))[0]
    :top(cabinet) => {
      for row in 0..side {
        if game.seen_in(Drawer { cabinet, row }) is some(contents) { return contents[0] }
      }

      none
    }
  }
}
