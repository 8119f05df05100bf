// A game, and where the player is in it. This module knows nothing about the screen.
import ./chalk { Chalk, Tally }
import ./filing { Drawer, System }
import ./game { Game, Outcome, Stage }
import ./items { Feature, Item, Value }
import ./notebook { Filter }
import ./places { Direction, Place }

// What the player is doing, and what's selected. A top can only be selected with the chalk.
pub type Mode =
  | usual(Drawer)
  | chalking(Place)
  | reviewing(Drawer)  // At the end, the player's marks show in place of his labels.

// What the player is told about the drawer that they last pulled.
pub type Message = looked_in(Drawer) | reopened(Drawer) | wrong(Drawer) | stays_shut(Drawer)

// Something that can't be taken back, and so may be asked about first.
pub type Question = quit | start_again | open

// What the last key came to, where that matters to the screen or to the next key.
pub type LastKey =
  | ordinary
  | nothing_to_take_back
  | came_back  // It left the letter or put down the chalk, and the next Enter may be one too many.
  | asked(Question)

pub type App {
  // The seed of the game, by which it can be played again.
  pub readonly workshop_number: Int,
  pub readonly game: Game,
  pub is_reading_letter: Bool = false,
  // Each key clears this before it does its job, so no step keeps it.
  pub last_key: LastKey = :ordinary,
  pub readonly mode: Mode = :usual(Drawer { cabinet: 0, row: 0 }),
  pub readonly filter: Filter = Filter {},
  pub readonly message: Message? = none,
  pub readonly chalk: Chalk = Chalk.new(),
  // Everything as it was just before the last step, which in turn has the step before that. It's
  // none if there's nothing to take back.
  earlier: Frozen<App>? = none,
}
  // A game keeps its workshop, and nothing here swaps in another before the day is over.
  claim every method {
    if old @game.stage is not :over {
      @game.has_same_workshop(old @game) and @workshop_number == old @workshop_number
    }
  }
  // The chalk is only held during the day, and only reviewed after it, if it was used.
  claim if @mode is :chalking(_) { @game.stage is not :over }
  claim if @mode is :reviewing(_) { @game.stage is :over and @chalk.is_used }
  // Within a game, marks only change while the chalk is in hand, and the game stands still for
  // that.
  claim every method {
    if not identical(@chalk.marks, old @chalk.marks) {
      (old @mode is :chalking(_) and identical(@game, old @game))
        or (old @game.stage is :over and @game.stage is :browsing)
    }
  }
  // The early marks are those that stood when the first customer was called, and then stay so.
  claim every method {
    if @game.stage is not :browsing {
      identical(
        @chalk.early_marks,
        if old @game.stage is :browsing { old @chalk.marks } else { old @chalk.early_marks },
      )
    }
  }
  // No step that can be taken back has cost or shown the player anything that z would undo.
  claim if @earlier is some(earlier) {
    @workshop_number == earlier.workshop_number
      and @game.has_same_workshop(earlier.game)
      and not has_learned_more(@game, earlier.game)
      and @game.looks_left == earlier.game.looks_left
      and @game.score() == earlier.game.score()
      and identical(@chalk.early_marks, earlier.chalk.early_marks)
  }
  // A step either left the game alone, or called a customer. Only one with the chalk changed a
  // mark.
  claim if @earlier is some(earlier) {
    if identical(@game, earlier.game) {
      identical(@chalk.marks, earlier.chalk.marks) or @mode is :chalking(_)
    } else {
      identical(@game, after_moving_on(earlier.game))
        and identical(@chalk.marks, earlier.chalk.marks)
    }
  }

// Unless it's final, whatever changes the game, the chalk, the filter or the labels is one step,
// which keeps everything as it was. Nothing else loses a step.
spec fn keeps_steps(state: App, before: App) -> Bool {
  is_step = state.earlier is some(earlier) and identical(earlier.value, before)
  if has_learned_more(state.game, before.game) {
    state.earlier is none
  } else if differs_beyond_selection(state, before) {
    is_step
  } else {
    is_step or identical(state.earlier, before.earlier)
  }
}

// Between the two, a drawer was opened, the first customer was called or the day ended.
spec fn has_learned_more(played: Game, before: Game) -> Bool {
  played.opened != before.opened
    or (played.stage is :browsing) != (before.stage is :browsing)
    or (played.stage is :over) != (before.stage is :over)
}

spec fn differs_beyond_selection(state: App, before: App) -> Bool {
  not identical(state.game, before.game)
    or not identical(state.chalk, before.chalk)
    or state.filter != before.filter
    or state.is_holding_chalk() != before.is_holding_chalk()
    or state.is_reviewing_chalk() != before.is_reviewing_chalk()
}

// A number that's short enough to pass to a friend.
pub fn random_workshop() -> Int { 1 + Random.below(999_999) }

pub fn App.new(workshop_number: Int) -> App {
  App { workshop_number, game: Game.new(workshop_number) }
}

// Every key comes here first, with the question that it could raise. Returns true if that's asked,
// in which case the key must do nothing else.
pub fn App.begin_key(edit self, question: Question?) -> Bool {
  // A question changes nothing in the game and isn't a step. The next key withdraws it.
  claim identical(self, App { ..old self, last_key: @last_key })
  claim if result {
    question is some(asked) and @last_key == :asked(asked)
  } else {
    @last_key is :ordinary
  }

  // Quitting or starting again is held back just when that very question isn't showing.
  claim if question == :quit { result == (old @last_key != :asked(:quit)) }
  claim if question == :start_again {
    result == (@game.stage is :over and old @last_key != :asked(:start_again))
  }

  // A pull is asked about just when it may be one too many, and would open a shut drawer.
  claim if question == :open {
    result
      == (old @last_key is :came_back
        and not @is_holding_chalk()
        and after_opening(@game, @selected_drawer()).opened != @game.opened)
  }

  @last_key = if question is some(raised) and @should_ask(raised) {
    :asked(raised)
  } else {
    :ordinary
  }

  @last_key is :asked(_)
}

fn App.should_ask(self, question: Question) -> Bool {
  @last_key != :asked(question) and match question {
    :quit => true
    :start_again => @game.stage is :over
    :open =>
      @last_key is :came_back and not @is_holding_chalk() and @game.would_open(@selected_drawer())
  }
}

// Starts a new game, if this one is over.
pub fn App.start_again(edit self, workshop_number: Int) {
  claim if old @game.stage is :over {
    @workshop_number == workshop_number
      and identical(@game, Game.new(workshop_number))
      and @filter == Filter {}
      and @message is none
      and @chalk.marks.is_empty()
      and not @chalk.is_used
      and @earlier is none
  } else {
    identical(self, old self)
  }

  if @game.stage is :over { self = App.new(workshop_number) }
}

pub fn App.is_holding_chalk(self) -> Bool { @mode is :chalking(_) }

pub fn App.is_reviewing_chalk(self) -> Bool { @mode is :reviewing(_) }

pub fn App.selected(self) -> Place {
  match @mode {
    :usual(drawer) | :reviewing(drawer) => :drawer(drawer)
    :chalking(place) => place
  }
}

pub fn App.selected_drawer(self) -> Drawer { @selected().nearest_drawer() }

// The selection stops at the edges, and below the tops unless the chalk is in hand.
pub fn App.move(edit self, direction: Direction) {
  claim identical(self, App { ..old self, mode: @mode })
  claim @is_holding_chalk() == old @is_holding_chalk()
  claim @is_reviewing_chalk() == old @is_reviewing_chalk()

  next = @selected().neighbor(direction) else return
  @mode = match @mode {
    :usual(_) => :usual(next.nearest_drawer())
    :chalking(_) => :chalking(next)
    :reviewing(_) => :reviewing(next.nearest_drawer())
  }
}

pub fn App.pull(edit self) {
  claim keeps_steps(self, old self)

  spec drawer = old @selected_drawer()

  // It pulls the selected drawer, once, and does nothing else to the game.
  claim identical(@game, after_opening(old @game, drawer)) and @mode == old @mode

  // A drawer that stays shut costs nothing and leaves the filter alone. Only the message changes,
  // and that's the same whatever is inside.
  claim if not @game.opened.has(drawer) {
    identical(self, App { ..old self, message: :stays_shut(drawer), earlier: @earlier })
  }

  // Opening a drawer never changes a mark.
  claim identical(@chalk, old @chalk)

  // The player is told that a drawer stays shut just when the one that they pulled does.
  claim (@message is some(:stays_shut(_))) == not @game.opened.has(drawer)

  before = Frozen.of(self)
  pulled = @selected_drawer()
  outcome = @game.open(pulled)
  @message = message_about(pulled, outcome, @game.stage)

  // A filter would hide some of what's in the drawer.
  if outcome is not :refused { @filter = Filter {} }

  // What's been seen can't be unseen, so there's no going back past a newly opened drawer.
  if outcome is :looked | :wrong | :found {
    @earlier = none
  } else if @filter != before.filter or @message != before.message {
    @earlier = before
  }
}

// A find has no message, since the stage tells of it. That line and those at the end only give way
// to a drawer that stays shut.
fn message_about(drawer: Drawer, outcome: Outcome, stage: Stage) -> Message? {
  match outcome {
    :looked => :looked_in(drawer)
    :wrong => :wrong(drawer)
    :refused => :stays_shut(drawer)
    :reopened if stage is :browsing | :searching(_) => :reopened(drawer)
    :reopened | :found => none
  }
}

pub fn App.move_on(edit self) {
  claim keeps_steps(self, old self)

  // The selection stays put, so it's no hint of where the request is.
  claim identical(@game, after_moving_on(old @game))
    and @selected_drawer() == old @selected_drawer()

  // Calling a customer or closing up clears the message, and a call that does nothing leaves it.
  // Either way, the chalk is put down.
  claim if @game.stage == old @game.stage {
    identical(self, App { ..old self, mode: @mode, earlier: @earlier })
  } else {
    @message is none
  }

  claim not @is_holding_chalk() and @is_reviewing_chalk() == old @is_reviewing_chalk()
  claim identical(@chalk.marks, old @chalk.marks) and @chalk.is_used == old @chalk.is_used

  before = Frozen.of(self)
  @put_down_chalk()
  if not @game.can_move_on() { return }
  if @game.stage is :browsing { @chalk.keep_early_marks() }
  @game.move_on()
  @message = none
  @filter = Filter {}

  // The first call fixes the early marks, and closing up shows his system, so those two are final.
  is_final = before.game.stage is :browsing or @game.stage is :over
  @earlier = if is_final { none } else { before }
}

pub fn App.turn_filter(edit self, feature: Feature, step: i8) {
  claim keeps_steps(self, old self)
  claim identical(self, App { ..old self, filter: @filter, earlier: @earlier })

  // It's one turn of the filter, so what's proved of those holds whatever is selected.
  claim any first: Value { @filter == (old @filter).turned(feature, step, first) }

  @earlier = Frozen.of(self)
  first = if @thing_in_hand() is some(item) { item.value(feature) } else { 0 }
  @filter.turn(feature, step, first)
}

// What the player most likely wants to filter by: the customer's request, or else the first thing
// in the selected drawer.
fn App.thing_in_hand(self) -> Item? {
  if @game.stage is :searching(wanted) { return wanted }
  contents = try @game.seen_in(@selected_drawer())
  contents[0]
}

pub fn App.clear_filter(edit self) {
  claim keeps_steps(self, old self)
  claim identical(self, App { ..old self, filter: Filter {}, earlier: @earlier })

  if not @filter.is_set() { return }
  @earlier = Frozen.of(self)
  @filter = Filter {}
}

pub fn App.take_up_chalk(edit self) {
  claim keeps_steps(self, old self)
  claim if old @game.stage is :over {
    identical(self, old self)
  } else {
    identical(self, App {
      ..old self,
      mode: :chalking(old @selected()),
      filter: Filter {},
      earlier: @earlier,
    })
  }

  if @game.stage is :over { return }
  @earlier = Frozen.of(self)
  @mode = :chalking(@selected())

  // A filter would hide the marks on the opened drawers.
  @filter = Filter {}
}

pub fn App.put_down_chalk(edit self) {
  claim keeps_steps(self, old self)
  claim if old @mode is :chalking(place) {
    identical(self, App { ..old self, mode: :usual(place.nearest_drawer()), earlier: @earlier })
  } else {
    identical(self, old self)
  }

  :chalking(place) = @mode else return
  @earlier = Frozen.of(self)
  @mode = :usual(place.nearest_drawer())
}

pub fn App.write_mark(edit self, feature: Feature, step: i8) {
  claim keeps_steps(self, old self)
  claim identical(self, App { ..old self, chalk: @chalk, earlier: @earlier })
  claim @chalk.differs_only_at(old @chalk, @selected())

  if not @is_holding_chalk() { return }
  @earlier = Frozen.of(self)
  @chalk.write(@game, @selected(), feature, step)
}

pub fn App.rub_out_mark(edit self) {
  claim keeps_steps(self, old self)
  claim identical(self, App { ..old self, chalk: @chalk, earlier: @earlier })
  claim @chalk.differs_only_at(old @chalk, @selected())

  if not @is_holding_chalk() or @chalk.mark(@selected()) is none { return }
  @earlier = Frozen.of(self)
  @chalk.rub_out(@selected())
}

// Goes back to just before the last step. Returns false if there's none to take back.
pub fn App.take_back(edit self) -> Bool {
  claim match old @earlier {
    some(earlier) => result and identical(self, earlier.value)
    none => not result and identical(self, old self)
  }

  // It never shuts a drawer, gives back a look or a point, or returns to before the first customer
  // or the end. The marks that were counted early stay as they were.
  claim @game.opened == old @game.opened and @game.looks_left == old @game.looks_left
  claim @game.score() == old @game.score()
  claim (@game.stage is :browsing) == (old @game.stage is :browsing)
  claim (@game.stage is :over) == (old @game.stage is :over)
  claim identical(@chalk.early_marks, old @chalk.early_marks)

  // A customer who's sent back can be called again, and then wants the same thing.
  claim identical(@game, old @game) or identical(after_moving_on(@game), old @game)

  earlier = @earlier else return false
  self = copy earlier.value
  true
}

// The chalk is judged once the day is over, if it was used.
pub fn App.chalk_tally(self) -> Tally? {
  claim (result is not none) == (@game.stage is :over and @chalk.is_used)
  claim if result is some(tally) {
    tally.right == chalk.right_count(@chalk.marks, @game.hidden_system())
      and tally.right_early == chalk.right_count(@chalk.early_marks, @game.hidden_system())
  }

  system = try @game.revealed_system()
  if @chalk.is_used { @chalk.tally(system) } else { none }
}

// Swaps between his labels and the player's marks, once those have been judged.
pub fn App.swap_labels(edit self) {
  claim keeps_steps(self, old self)
  claim identical(self, App { ..old self, mode: @mode, earlier: @earlier })
  claim @selected() == old @selected() and @is_holding_chalk() == old @is_holding_chalk()

  if @chalk_tally() is none { return }
  @earlier = Frozen.of(self)
  drawer = @selected_drawer()
  @mode = if @is_reviewing_chalk() { :usual(drawer) } else { :reviewing(drawer) }
}

// His system, while its labels are on the cabinets.
pub fn App.shown_system(self) -> System? {
  if @is_reviewing_chalk() { none } else { @game.revealed_system() }
}

// A claim can't call a method that edits, so the claims above call these.
fn after_opening(played: Game, drawer: Drawer) -> Game {
  var after = copy played
  _ = after.open(drawer)
  after
}

fn after_moving_on(played: Game) -> Game {
  var after = copy played
  after.move_on()
  after
}
