// The steps that z takes back. This alone decides what's a step and what's final, from what an
// action changed.
import ./game { Game }
import ./places { Direction }
import ./scene { Action, Scene, after_moving_on }

pub type History {
  pub readonly now: Scene,
  // Everything as it was just before the last step, which in turn has the step before that. It's
  // none if there's nothing to take back.
  earlier: Frozen<History>? = none,
}
  // No step that can be taken back has cost or shown the player anything that z would undo.
  claim if @earlier is some(earlier) {
    @now.workshop_number == earlier.now.workshop_number
      and @now.game.has_same_workshop(earlier.now.game)
      and not has_learned_more(@now.game, earlier.now.game)
      and @now.game.looks_left == earlier.now.game.looks_left
      and @now.game.score() == earlier.now.game.score()
      and identical(@now.chalk.early_marks, earlier.now.chalk.early_marks)
  }
  // A step either left the game alone, or called a customer. Only one with the chalk changed a
  // mark.
  claim if @earlier is some(earlier) {
    if identical(@now.game, earlier.now.game) {
      identical(@now.chalk.marks, earlier.now.chalk.marks) or @now.mode is :chalking(_)
    } else {
      identical(@now.game, after_moving_on(earlier.now.game))
        and identical(@now.chalk.marks, earlier.now.chalk.marks)
    }
  }

// Unless it's final, whatever changes the scene is one step, which keeps everything as it was.
// Nothing else adds a step or loses one.
spec fn keeps_steps(after: History, before: History) -> Bool {
  if has_learned_more(after.now.game, before.now.game) {
    after.earlier is none
  } else if identical(after.now, before.now) {
    identical(after.earlier, before.earlier)
  } else {
    after.earlier is some(earlier) and identical(earlier.value, before)
  }
}

// Between the two, a drawer was opened, the first customer was called or the day ended.
spec fn has_learned_more(played: Game, before: Game) -> Bool {
  played.opened != before.opened
    or (played.stage is :browsing) != (before.stage is :browsing)
    or (played.stage is :over) != (before.stage is :over)
}

pub fn History.new(take first: Scene) -> History { History { now: first } }

pub spec fn History.can_take_back(self) -> Bool { @earlier is not none }

// Moving isn't a step.
pub fn History.move(edit self, direction: Direction) {
  claim identical(@now, after_moving(old @now, direction)) and identical(@earlier, old @earlier)

  @now.move(direction)
}

pub fn History.act(edit self, action: Action) {
  claim identical(@now, after_acting(old @now, action))
  claim keeps_steps(self, old self)

  before = Frozen.of(self)
  @now.act(action)
  if is_final(before.now.game, @now.game) {
    @earlier = none
  } else if has_changed(before.now, @now) {
    @earlier = before
  }
}

// What's been seen can't be unseen: the things in a drawer, the first request, which also fixes the
// early marks, or his system.
fn is_final(before: Game, after: Game) -> Bool {
  if after.opened.size > before.opened.size { return true }
  after.stage != before.stage and (before.stage is :browsing or after.stage is :over)
}

// Games can't be compared, but one that changed without anything final has a new stage.
fn has_changed(before: Scene, after: Scene) -> Bool {
  after.game.stage != before.game.stage
    or after.mode != before.mode
    or after.filter != before.filter
    or after.message != before.message
    or after.chalk != before.chalk
}

// Goes back to just before the last step. Returns false if there's none to take back.
pub fn History.take_back(edit self) -> Bool {
  claim match old @earlier {
    some(earlier) => result and identical(self, earlier.value)
    none => not result and identical(self, old self)
  }

  // It never shuts a drawer, gives back a look or a point, or returns to before the first customer
  // or the end. The marks that were counted early stay as they were.
  claim @now.game.opened == old @now.game.opened
  claim @now.game.looks_left == old @now.game.looks_left
  claim @now.game.score() == old @now.game.score()
  claim (@now.game.stage is :browsing) == (old @now.game.stage is :browsing)
  claim (@now.game.stage is :over) == (old @now.game.stage is :over)
  claim identical(@now.chalk.early_marks, old @now.chalk.early_marks)

  // A customer who's sent back can be called again, and then wants the same thing.
  claim identical(@now.game, old @now.game) or identical(after_moving_on(@now.game), old @now.game)

  earlier = @earlier else return false
  self = copy earlier.value
  true
}

// A claim can't call a method that edits, so the claims above call these.
fn after_moving(before: Scene, direction: Direction) -> Scene {
  var after = copy before
  after.move(direction)
  after
}

fn after_acting(before: Scene, action: Action) -> Scene {
  var after = copy before
  after.act(action)
  after
}
