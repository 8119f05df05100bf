// One moment of a game, and what each action makes of it. history.stet keeps the steps between
// scenes, so nothing here needs to.
import ./chalk { Chalk, Tally }
import ./filing { Drawer, System }
import ./game { Game, Outcome, Stage }
import ./items { Feature, Item, Value }
import ./notebook { Filter }
import ./places { Direction, Place }

// What the player is doing, and what's selected. A top can only be selected with the chalk.
pub type Mode =
  | usual(Drawer)
  | chalking(Place)
  | reviewing(Drawer)  // At the end, the player's marks show in place of his labels.

// What the player is told about the drawer that they last pulled.
pub type Message = looked_in(Drawer) | reopened(Drawer) | wrong(Drawer) | stays_shut(Drawer)

// All that z brings back.
pub type Scene {
  // The seed of the game, by which it can be played again.
  pub readonly workshop_number: Int,
  pub readonly game: Game,
  pub readonly mode: Mode = :usual(Drawer { cabinet: 0, row: 0 }),
  pub readonly filter: Filter = Filter {},
  pub readonly chalk: Chalk = Chalk.new(),
  pub readonly message: Message? = none,
}
  // The chalk is only held during the day, and only reviewed after it, if it was used.
  claim if @mode is :chalking(_) { @game.stage is not :over }
  claim if @mode is :reviewing(_) { @game.stage is :over and @chalk.is_used }

// Forward or backward through a feature's values.
pub type Turn = i8 where it is 1 | -1

// All that the player can do to a scene, besides moving.
pub type Action =
  | pull
  | move_on
  | turn_filter(Feature, Turn)
  | clear_filter
  | take_up_chalk
  | put_down_chalk
  | write_mark(Feature, Turn)
  | rub_out_mark
  | swap_labels

pub fn Scene.new(workshop_number: Int) -> Scene {
  Scene { workshop_number, game: Game.new(workshop_number) }
}

pub fn Scene.is_holding_chalk(self) -> Bool { @mode is :chalking(_) }

pub fn Scene.is_reviewing_chalk(self) -> Bool { @mode is :reviewing(_) }

pub fn Scene.selected(self) -> Place {
  match @mode {
    :usual(drawer) | :reviewing(drawer) => :drawer(drawer)
    :chalking(place) => place
  }
}

pub fn Scene.selected_drawer(self) -> Drawer { @selected().nearest_drawer() }

// The selection stops at the edges, and below the tops unless the chalk is in hand.
pub fn Scene.move(edit self, direction: Direction) {
  claim identical(self, Scene { ..old self, mode: @mode })
  claim (@mode is :chalking(_)) == (old @mode is :chalking(_))
  claim (@mode is :reviewing(_)) == (old @mode is :reviewing(_))

  next = @selected().neighbor(direction) else return
  @mode = match @mode {
    :usual(_) => :usual(next.nearest_drawer())
    :chalking(_) => :chalking(next)
    :reviewing(_) => :reviewing(next.nearest_drawer())
  }
}

pub fn Scene.act(edit self, action: Action) {
  // No action just shuffles the marks, so comparing them tells whether it changed them.
  claim if @chalk.marks == old @chalk.marks { identical(@chalk.marks, old @chalk.marks) }

  match action {
    :pull => @pull()
    :move_on => @move_on()
    :turn_filter(feature, turn) => @turn_filter(feature, turn)
    :clear_filter => @clear_filter()
    :take_up_chalk => @take_up_chalk()
    :put_down_chalk => @put_down_chalk()
    :write_mark(feature, turn) => @write_mark(feature, turn)
    :rub_out_mark => @rub_out_mark()
    :swap_labels => @swap_labels()
  }
}

fn Scene.pull(edit self) {
  // It pulls the selected drawer, once, and does nothing else to the game.
  spec pulled = old @selected_drawer()
  claim identical(@game, after_opening(old @game, pulled)) and @mode == old @mode

  // A drawer that stays shut costs nothing and leaves the filter alone. Only the message changes,
  // and that's the same whatever is inside.
  claim if not @game.opened.has(pulled) {
    identical(self, Scene { ..old self, message: :stays_shut(pulled) })
  }

  // Opening a drawer never changes a mark.
  claim identical(@chalk, old @chalk)

  // The player is told that a drawer stays shut just when the one that they pulled does.
  claim (@message is some(:stays_shut(_))) == not @game.opened.has(pulled)

  drawer = @selected_drawer()
  outcome = @game.open(drawer)
  @message = message_about(drawer, outcome, @game.stage)

  // A filter would hide some of what's in the drawer.
  if outcome is not :refused { @filter = Filter {} }
}

// A find has no message, since the stage tells of it. That line and those at the end only give way
// to a drawer that stays shut.
fn message_about(drawer: Drawer, outcome: Outcome, stage: Stage) -> Message? {
  match outcome {
    :looked => :looked_in(drawer)
    :wrong => :wrong(drawer)
    :refused => :stays_shut(drawer)
    :reopened if stage is :browsing | :searching(_) => :reopened(drawer)
    :reopened | :found => none
  }
}

fn Scene.move_on(edit self) {
  // The selection stays put, so it's no hint of where the request is.
  claim identical(@game, after_moving_on(old @game))
    and @selected_drawer() == old @selected_drawer()

  // Calling a customer or closing up clears the message, and a call that does nothing leaves it.
  claim if @game.stage == old @game.stage {
    identical(self, Scene { ..old self, mode: @mode })
  } else {
    @message is none
  }

  // Either way, the chalk is put down.
  claim @mode is not :chalking(_) and (@mode is :reviewing(_)) == (old @mode is :reviewing(_))
  claim identical(@chalk.marks, old @chalk.marks) and @chalk.is_used == old @chalk.is_used

  @put_down_chalk()
  if not @game.can_move_on() { return }
  if @game.stage is :browsing { @chalk.keep_early_marks() }
  @game.move_on()
  @message = none
  @filter = Filter {}
}

fn Scene.turn_filter(edit self, feature: Feature, turn: Turn) {
  claim identical(self, Scene { ..old self, filter: @filter })

  // It's one turn of the filter, so what's proved of those holds whatever is selected.
  claim any first: Value { @filter == (old @filter).turned(feature, turn, first) }

  first = if @thing_in_hand() is some(item) { item.value(feature) } else { 0 }
  @filter.turn(feature, turn, first)
}

// What the player most likely wants to filter by: the customer's request, or else the first thing
// in the selected drawer.
fn Scene.thing_in_hand(self) -> Item? {
  if @game.stage is :searching(wanted) { return wanted }
  contents = try @game.seen_in(@selected_drawer())
  contents[0]
}

fn Scene.clear_filter(edit self) {
  claim identical(self, Scene { ..old self, filter: Filter {} })

  @filter = Filter {}
}

fn Scene.take_up_chalk(edit self) {
  claim if old @game.stage is :over {
    identical(self, old self)
  } else {
    identical(self, Scene { ..old self, mode: :chalking(old @selected()), filter: Filter {} })
  }

  if @game.stage is :over { return }
  @mode = :chalking(@selected())

  // A filter would hide the marks on the opened drawers.
  @filter = Filter {}
}

fn Scene.put_down_chalk(edit self) {
  claim if old @mode is :chalking(place) {
    identical(self, Scene { ..old self, mode: :usual(place.nearest_drawer()) })
  } else {
    identical(self, old self)
  }

  if @is_holding_chalk() { @mode = :usual(@selected_drawer()) }
}

fn Scene.write_mark(edit self, feature: Feature, turn: Turn) {
  claim identical(self, Scene { ..old self, chalk: @chalk })
  claim @chalk.differs_only_at(old @chalk, @selected())

  if @mode is :chalking(place) { @chalk.write(@game, place, feature, turn) }
}

fn Scene.rub_out_mark(edit self) {
  claim identical(self, Scene { ..old self, chalk: @chalk })
  claim @chalk.differs_only_at(old @chalk, @selected())

  if @mode is :chalking(place) { @chalk.rub_out(place) }
}

// Swaps between his labels and the player's marks, once those have been judged.
fn Scene.swap_labels(edit self) {
  claim identical(self, Scene { ..old self, mode: @mode })
  claim @selected() == old @selected()
  claim (@mode is :chalking(_)) == (old @mode is :chalking(_))

  if @chalk_tally() is none { return }
  drawer = @selected_drawer()
  @mode = if @is_reviewing_chalk() { :usual(drawer) } else { :reviewing(drawer) }
}

// The chalk is judged once the day is over, if it was used.
pub fn Scene.chalk_tally(self) -> Tally? {
  claim (result is not none) == (@game.stage is :over and @chalk.is_used)
  claim if result is some(tally) {
    tally.right == chalk.right_count(@chalk.marks, @game.hidden_system())
      and tally.right_early == chalk.right_count(@chalk.early_marks, @game.hidden_system())
  }

  system = try @game.revealed_system()
  if @chalk.is_used { @chalk.tally(system) } else { none }
}

// His system, while its labels are on the cabinets.
pub fn Scene.shown_system(self) -> System? {
  if @is_reviewing_chalk() { none } else { @game.revealed_system() }
}

// A claim can't call a method that edits, so claims call these.
pub fn after_opening(played: Game, drawer: Drawer) -> Game {
  var after = copy played
  _ = after.open(drawer)
  after
}

pub fn after_moving_on(played: Game) -> Game {
  var after = copy played
  after.move_on()
  after
}
