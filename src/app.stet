// A game, and where the player is in it. This module knows nothing about the screen.
import ./game { Game }
import ./history { History }
import ./notebook { Filter }
import ./places { Direction }
import ./scene { Action, Scene, after_opening }

// Something that can't be taken back, and so may be asked about first.
pub type Question = quit | start_again | open

// What the last key came to, where that matters to the screen or to the next key.
pub type LastKey =
  | ordinary
  | nothing_to_take_back
  | came_back  // It left the letter or put down the chalk, and the next Enter may be one too many.
  | asked(Question)

pub type App {
  history: History,
  pub is_reading_letter: Bool = false,
  // Each key clears this before it does its job.
  pub last_key: LastKey = :ordinary,
}
  claim every method { keeps_workshop(@history.now, old @history.now) }
  claim every method {
    changes_marks_only_with_chalk(@history.now, old @history.now)
  }
  claim every method { keeps_early_marks(@history.now, old @history.now) }

// No other workshop is swapped in before the day is over.
spec fn keeps_workshop(after: Scene, before: Scene) -> Bool {
  before.game.stage is :over
    or (after.game.has_same_workshop(before.game)
      and after.workshop_number == before.workshop_number)
}

// Within a game, marks only change while the chalk is in hand, and the game stands still for that.
spec fn changes_marks_only_with_chalk(after: Scene, before: Scene) -> Bool {
  identical(after.chalk.marks, before.chalk.marks)
    or (before.mode is :chalking(_) and identical(after.game, before.game))
    or (before.game.stage is :over and after.game.stage is :browsing)
}

// The early marks are those that stood when the first customer was called, and then stay so.
spec fn keeps_early_marks(after: Scene, before: Scene) -> Bool {
  after.game.stage is :browsing
    or identical(
      after.chalk.early_marks,
      if before.game.stage is :browsing { before.chalk.marks } else { before.chalk.early_marks },
    )
}

// A number that's short enough to pass to a friend.
pub fn random_workshop() -> Int { 1 + Random.below(999_999) }

pub fn App.new(workshop_number: Int) -> App {
  App { history: History.new(Scene.new(workshop_number)) }
}

pub fn App.now(self) -> read Scene { @history.now }

// Every key comes here first, with the question that it could raise. Returns true if that's asked,
// in which case the key must do nothing else.
pub fn App.begin_key(edit self, question: Question?) -> Bool {
  // A question changes nothing in the game and isn't a step. The next key withdraws it.
  claim identical(self, App { ..old self, last_key: @last_key })
  claim if result {
    question is some(asked) and @last_key == :asked(asked)
  } else {
    @last_key is :ordinary
  }

  // Quitting or starting again is held back just when that very question isn't showing.
  claim if question == :quit { result == (old @last_key != :asked(:quit)) }
  claim if question == :start_again {
    result == (@now().game.stage is :over and old @last_key != :asked(:start_again))
  }

  // A pull is asked about just when it may be one too many, and would open a shut drawer.
  claim if question == :open {
    result
      == (old @last_key is :came_back
        and not @now().is_holding_chalk()
        and after_opening(@now().game, @now().selected_drawer()).opened != @now().game.opened)
  }

  @last_key = if question is some(raised) and @should_ask(raised) {
    :asked(raised)
  } else {
    :ordinary
  }

  @last_key is :asked(_)
}

fn App.should_ask(self, question: Question) -> Bool {
  @last_key != :asked(question) and match question {
    :quit => true
    :start_again => @now().game.stage is :over
    :open => @last_key is :came_back
      and not @now().is_holding_chalk()
      and @now().game.would_open(@now().selected_drawer())
  }
}

// Starts a new game, if this one is over.
pub fn App.start_again(edit self, workshop_number: Int) {
  claim if old @now().game.stage is :over {
    @now().workshop_number == workshop_number
      and identical(@now().game, Game.new(workshop_number))
      and @now().filter == Filter {}
      and @now().message is none
      and @now().chalk.marks.is_empty()
      and not @now().chalk.is_used
      and not @history.can_take_back()
  } else {
    identical(self, old self)
  }

  if @now().game.stage is :over { self = App.new(workshop_number) }
}

pub fn App.move(edit self, direction: Direction) { @history.move(direction) }

pub fn App.act(edit self, action: Action) { @history.act(action) }

pub fn App.take_back(edit self) -> Bool { @history.take_back() }
