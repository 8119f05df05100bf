// What each key does, and when it asks first. This module knows nothing about the terminal.
import ./game { Game }
import ./history { History }
import ./items { Feature }
import ./notebook { Filter }
import ./places { Direction }
import ./scene { Action, Scene, Turn, after_opening }

// The keys that the game tells apart. keyboard.stet says which is which.
pub type Key =
  | arrow(Direction)
  | enter  // or Space
  | feature(Feature, Turn)
  | erase
  | chalk
  | call
  | take_back
  | help
  | escape
  | start_again
  | quit
  | other

// A way to leave this game, which the caller carries out.
pub type Exit = quit | start_again

// Something that can't be taken back, and so may be asked about first.
pub type Question = quit | start_again | open

// What the last key came to, where that matters to the screen or to the next key.
pub type LastKey =
  | ordinary
  | nothing_to_take_back
  | came_back  // It left the letter or put down the chalk, and the next Enter may be one too many.
  | asked(Question)

pub type App {
  history: History,
  pub readonly is_reading_letter: Bool,
  pub readonly last_key: LastKey = :ordinary,
}
  claim every method { keeps_workshop(@history.now, old @history.now) }
  claim every method {
    changes_marks_only_with_chalk(@history.now, old @history.now)
  }
  claim every method { keeps_early_marks(@history.now, old @history.now) }

// No other workshop is swapped in before the day is over.
spec fn keeps_workshop(after: Scene, before: Scene) -> Bool {
  before.game.stage is :over
    or (after.game.has_same_workshop(before.game)
      and after.workshop_number == before.workshop_number)
}

// Within a game, marks only change while the chalk is in hand, and the game stands still for that.
spec fn changes_marks_only_with_chalk(after: Scene, before: Scene) -> Bool {
  identical(after.chalk.marks, before.chalk.marks)
    or (before.mode is :chalking(_) and identical(after.game, before.game))
    or (before.game.stage is :over and after.game.stage is :browsing)
}

// The early marks are those that stood when the first customer was called, and then stay so.
spec fn keeps_early_marks(after: Scene, before: Scene) -> Bool {
  after.game.stage is :browsing
    or identical(
      after.chalk.early_marks,
      if before.game.stage is :browsing { before.chalk.marks } else { before.chalk.early_marks },
    )
}

// A number that's short enough to pass to a friend.
pub fn random_workshop() -> Int { 1 + Random.below(999_999) }

pub fn App.new(workshop_number: Int, is_reading_letter: Bool = false) -> App {
  App { history: History.new(Scene.new(workshop_number)), is_reading_letter }
}

pub fn App.now(self) -> read Scene { @history.now }

// Every key comes here. It either asks a question or does its job, and never both.
pub fn App.press(edit self, key: Key, is_window_too_small: Bool) -> Exit? {
  spec is_at_cabinets = not is_window_too_small and not (old @is_reading_letter)
  spec before = old @history.now

  // A question changes nothing in the game, and isn't a step.
  claim if @last_key is :asked(_) {
    result is none and identical(self, App { ..old self, last_key: @last_key })
  }

  // Quitting or starting again is asked about just when that very question isn't showing.
  // Otherwise it goes ahead.
  claim (@last_key == :asked(:quit))
    == (key is :quit and is_at_cabinets and old @last_key != :asked(:quit))
  claim (result == :quit) == (key is :quit and @last_key is not :asked(_))

  spec may_start_again = key is :start_again and is_at_cabinets and before.game.stage is :over
  claim (@last_key == :asked(:start_again))
    == (may_start_again and old @last_key != :asked(:start_again))
  claim (result == :start_again) == (may_start_again and @last_key is not :asked(_))

  // A pull is asked about just when it may be one too many, and would open a shut drawer.
  claim (@last_key == :asked(:open))
    == (key is :enter
      and is_at_cabinets
      and old @last_key is :came_back
      and before.mode is not :chalking(_)
      and after_opening(before.game, before.selected_drawer()).opened != before.game.opened)

  // That's just after an Enter that left the letter, or an Enter or z that put down the chalk.
  claim (@last_key is :came_back)
    == if is_at_cabinets {
      key is :enter | :take_back
        and before.mode is :chalking(_)
        and @history.now.mode is not :chalking(_)
    } else {
      key is :enter and not is_window_too_small
    }

  claim if @last_key is :nothing_to_take_back { key is :take_back }

  // Nothing is asked where it couldn't be read, and nobody spends a look that they can't see.
  if is_window_too_small {
    @last_key = :ordinary
    return if key is :quit { :quit } else { none }
  }

  if @question_for(key) is some(question) {
    @last_key = :asked(question)
    return none
  }

  @last_key = if @is_reading_letter { @press_in_letter(key) } else { @press_at_cabinets(key) }
  match key {
    :quit => :quit
    :start_again if not @is_reading_letter and @now().game.stage is :over => :start_again
    else => none
  }
}

// The question that this key asks. It's none if the key goes ahead, as it does to answer one.
fn App.question_for(self, key: Key) -> Question? {
  if @is_reading_letter { return none }
  now = @now()
  question: Question = match key {
    :quit => :quit
    :start_again if now.game.stage is :over => :start_again
    :enter if @last_key is :came_back and would_open_drawer(now) => :open
    else => return none
  }

  if @last_key == :asked(question) { none } else { question }
}

// With the chalk in hand, Enter only puts that down.
fn would_open_drawer(now: Scene) -> Bool {
  not now.is_holding_chalk() and now.game.would_open(now.selected_drawer())
}

fn App.press_in_letter(edit self, key: Key) -> LastKey {
  if key is :enter | :escape | :help { @is_reading_letter = false }
  if key is :enter { :came_back } else { :ordinary }
}

fn App.press_at_cabinets(edit self, key: Key) -> LastKey {
  had_chalk = @now().is_holding_chalk()
  match key {
    :arrow(direction) => @history.move(direction)
    :help => @is_reading_letter = true
    :take_back => if not @history.take_back() { return :nothing_to_take_back }
    else => if action_for(key, @now()) is some(action) { @history.act(action) }
  }

  has_put_chalk_down = had_chalk and not @now().is_holding_chalk()
  if has_put_chalk_down and key is :enter | :take_back { :came_back } else { :ordinary }
}

fn action_for(key: Key, now: Scene) -> Action? {
  if now.is_holding_chalk() {
    match key {
      :enter | :chalk => :put_down_chalk
      :feature(feature, turn) => :write_mark(feature, turn)
      :erase => :rub_out_mark
      :call => :move_on
      else => none
    }
  } else {
    match key {
      :enter => :pull
      :chalk if now.game.stage is :over => :swap_labels
      :chalk => :take_up_chalk
      :feature(feature, turn) => :turn_filter(feature, turn)
      :erase => :clear_filter
      :call => :move_on
      else => none
    }
  }
}

// Withdrawing a question changes nothing else: the next key does to the game and the letter just
// what it would have done with no question showing.
pub proof fn a_question_leaves_no_trace(asked: App, key: Key, is_window_too_small: Bool) {
  require asked.last_key is :asked(_)

  spec withdrawn = after_pressing(asked, key, is_window_too_small)
  spec unasked = after_pressing(App { ..asked, last_key: :ordinary }, key, is_window_too_small)
  claim identical(withdrawn, App { ..unasked, last_key: withdrawn.last_key })
}

// A claim can't call a method that edits, so the claim above calls this.
fn after_pressing(state: App, key: Key, is_window_too_small: Bool) -> App {
  var after = copy state
  _ = after.press(key, is_window_too_small)
  after
}

// Starts a new game, if this one is over.
pub fn App.start_again(edit self, workshop_number: Int) {
  claim if old @now().game.stage is :over {
    @now().workshop_number == workshop_number
      and identical(@now().game, Game.new(workshop_number))
      and @now().filter == Filter {}
      and @now().message is none
      and @now().chalk.marks.is_empty()
      and not @now().chalk.is_used
      and not @history.can_take_back()
  } else {
    identical(self, old self)
  }

  if @now().game.stage is :over { self = App.new(workshop_number) }
}
