// The rules of one game: a few looks around the workshop, and then a day of customers.
import random { Rng }
import ./filing { Drawer, System }
import ./items { Item }
import ./workshop { Workshop }

pub const look_count = 10
pub const customer_count = 6
pub const points_per_find = 3

pub type Stage =
  | browsing
  | searching(Item)  // A customer is waiting for this.
  | served(Item)     // A customer has been given this, and the next hasn't been called.
  | over

// What came of pulling on a drawer.
pub type Outcome = reopened | looked | wrong | found | refused

// The workshop is private, so the screen can only show what the player has earned.
pub type Game {
  // Copies of a game share this, since one is kept for each step that can be taken back.
  workshop: Frozen<Workshop>,
  rng: Rng,
  pub readonly stage: Stage = :browsing,
  pub readonly opened: List<Drawer> = [],
  pub readonly looks_left: Size = look_count,
  pub readonly finds: Size = 0,
  pub readonly wrong_drawers: Size = 0,
  // This is private, since during the day it would tell which cabinet holds a request.
  has_tried_wrong_cabinet: Bool = false,
}
  // The system never changes, and nothing moves.
  claim every method { identical(@workshop, old @workshop) }
  // What has been seen stays seen.
  claim every method {
    every drawer in old @opened { @opened.has(drawer) }
  }
  // Each drawer that's open took one of ten looks, or was opened for a customer.
  claim @looks_left <= 10 and @opened.size == 10 - @looks_left + @finds + @wrong_drawers
  claim if @stage is :browsing { @finds == 0 and @wrong_drawers == 0 } else { @looks_left == 0 }
  // The day is six customers long, and only ends sooner if there's nothing left to find.
  claim @finds <= if @stage is :searching(_) { 5 } else { 6 }
  claim if @stage is :served(_) { @finds >= 1 }
  claim if @stage is :over {
    @finds == 6 or every drawer: Drawer { @opened.has(drawer) }
  }
  claim if @stage is :searching(wanted) { is_fair_request(@workshop, @opened, wanted) }

// The thing is in none of the opened drawers, but is in another, with three others of its rule.
spec fn is_fair_request(workshop: Workshop, opened: [Drawer], wanted: Item) -> Bool {
  home = workshop.system.place(wanted)
  (every drawer in opened { not workshop.contents(drawer).has(wanted) })
    and workshop.contents(home).has(wanted)
    and workshop.contents(home).count(item => item != wanted and workshop.system.puts(item, home))
      >= 3
}

pub fn Game.new(seed: Int) -> Game {
  claim result.stage is :browsing and result.opened.is_empty() and result.looks_left == 10
  claim result.score() == 0 and not result.has_tried_wrong_cabinet

  var rng = random.new(seed)
  workshop = Workshop.new(edit rng)
  Game { workshop: Frozen.of(workshop), rng }
}

pub fn Game.score(self) -> Int { @finds * points_per_find - @wrong_drawers }

// What's in a drawer, or none if it hasn't been opened.
pub fn Game.seen_in(self, drawer: Drawer) -> [Item]? {
  claim (result is not none) == @opened.has(drawer)
  claim if result is some(contents) { contents == @workshop.contents(drawer) }

  if @opened.has(drawer) { @workshop.contents(drawer) } else { none }
}

// The drawer has been opened, and the thing is in it.
pub spec fn Game.has_seen(self, item: Item, drawer: Drawer) -> Bool {
  @opened.has(drawer) and @workshop.contents(drawer).has(item)
}

pub spec fn Game.has_same_workshop(self, other: Game) -> Bool {
  identical(@workshop, other.workshop)
}

// Only claims can use this.
pub spec fn Game.hidden_system(self) -> System { @workshop.system }

// The system, once there's nothing left to spoil.
pub fn Game.revealed_system(self) -> System? {
  claim result == if @stage is :over { some(@workshop.system) } else { none }

  if @stage is :over { @workshop.system } else { none }
}

// Each wrong drawer was in the cabinet that held the thing then asked for.
pub fn Game.knew_cabinets(self) -> Bool {
  proved require @stage is :over

  not @has_tried_wrong_cabinet
}

// Whether pulling this drawer would open it for the first time.
pub fn Game.would_open(self, drawer: Drawer) -> Bool {
  not @opened.has(drawer) and (@looks_left > 0 or @stage is :searching(_))
}

pub fn Game.open(edit self, drawer: Drawer) -> Outcome {
  claim never panics

  // Reopening is free, at any time.
  claim (result is :reopened) == (old @opened).has(drawer)
  claim if result is :reopened | :refused {
    identical(self, old self)
  } else {
    @opened == old @opened + [drawer]
  }

  // A look is never refused while there's one left.
  claim (result is :looked) == (not (old @opened).has(drawer) and old @looks_left > 0)

  // A customer is served by the drawer that holds their request, and any other new one is wrong.
  claim if old @stage is :searching(wanted) {
    if @workshop.contents(drawer).has(wanted) {
      result is :found and @stage == :served(wanted)
    } else {
      result is :wrong | :reopened and @stage == old @stage
    }
  } else {
    result is not :found and result is not :wrong and @stage == old @stage
  }

  // The tallies, from which the screen tells how the day is going, count just those outcomes.
  claim @finds == old @finds + if result is :found { 1 } else { 0 }
  claim @wrong_drawers == old @wrong_drawers + if result is :wrong { 1 } else { 0 }
  claim @score() - old @score() == match result {
    :found => 3
    :wrong => -1
    else => 0
  }

  // A cabinet is held against the player just when a wrong drawer's doesn't have the request.
  claim @has_tried_wrong_cabinet
    == (old @has_tried_wrong_cabinet
      or (result is :wrong and old @stage is :searching(wanted) and every row in 0..filing.side {
        not @workshop.contents(Drawer { cabinet: drawer.cabinet, row }).has(wanted)
      }))

  if @opened.has(drawer) { return :reopened }
  match @stage {
    :browsing if @looks_left > 0 => {
      @opened.push(drawer)
      @looks_left -= 1
      :looked
    }
    :searching(wanted) => {
      @opened.push(drawer)
      if @workshop.contents(drawer).has(wanted) {
        @finds += 1
        @stage = :served(wanted)
        :found
      } else {
        @wrong_drawers += 1
        if @workshop.system.place(wanted).cabinet != drawer.cabinet {
          @has_tried_wrong_cabinet = true
        }

        :wrong
      }
    }
    :browsing | :served(_) | :over => :refused
  }
}

pub fn Game.can_move_on(self) -> Bool {
  match @stage {
    :browsing => @looks_left == 0
    :served(_) => true
    :searching(_) | :over => false
  }
}

// The drawers that a customer could still want something from.
fn Game.shut_drawers(self) -> List<Drawer> {
  filing.all_drawers.filter(drawer => not @opened.has(drawer))
}

pub fn Game.has_more_customers(self) -> Bool {
  @finds < customer_count and not @shut_drawers().is_empty()
}

// Calls the next customer, or ends the day if there are no more.
pub fn Game.move_on(edit self) {
  claim never panics
  claim @score() == old @score() and @opened == old @opened and @finds == old @finds
  claim @has_tried_wrong_cabinet == old @has_tried_wrong_cabinet

  // No request changes and no look is forfeited. Six customers come, while any drawer is shut.
  claim if old @stage is :searching(_) | :over or old @looks_left > 0 {
    @stage == old @stage
  } else if @finds < 6 and (any drawer: Drawer { not @opened.has(drawer) }) {
    @stage is :searching(_)
  } else {
    @stage is :over
  }

  if not @can_move_on() { return }
  if not @has_more_customers() {
    @stage = :over
    return
  }

  shut = @shut_drawers()
  home = shut[@rng.below(shut.size)]
  @stage = :searching(choose_request(edit @rng, @workshop, @opened, home))
}

fn choose_request(edit rng: Rng, workshop: Workshop, opened: [Drawer], home: Drawer) -> Item {
  proved require not opened.has(home)
  claim is_fair_request(workshop, opened, result)

  contents = workshop.contents(home)
  wanted = contents[rng.below(contents.size)]
  prove workshop.system.place(wanted) == home
  prove every drawer in opened { not workshop.system.puts(wanted, drawer) }
  wanted
}
