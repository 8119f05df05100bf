// A player at the keyboard. A Session runs the view with no terminal.
import extra/term_ui as ui
import extra/tui { Frame }
import /src/app { App }
import /src/filing { Drawer, all_drawers }
import /src/game
import /src/items { Feature, Item }
import /src/scene { Scene }
import /src/view
import ./screen { Spot, spot_named }

pub const up = "\x1b[A"
pub const down = "\x1b[B"
pub const right = "\x1b[C"
pub const left = "\x1b[D"

pub type Player { pub state: App, session: ui.Session }

pub fn sit_down(workshop_number: Int = 1, size: (Int, Int) = (80, 24)) -> Player {
  Player { state: App.new(workshop_number), session: ui.Session.new(size) }
}

// A player who carries on from this moment, in the smallest window.
pub fn resume(moment: App) -> Player { Player { state: moment, session: ui.Session.new((80, 22)) } }

pub fn Player.now(self) -> read Scene { @state.now() }

// Returns the screen, with its colors, after these keys are typed.
pub fn Player.screen_after(edit self, keys: Str) -> Frame {
  @session.send_keys(keys)
  @session.render((edit provider) => with ui.View = edit provider { view.show(edit @state) })
}

// Returns the text on the screen after these keys are typed.
pub fn Player.press(edit self, keys: Str) -> Text { @screen_after(keys).text() }

pub fn Player.has_quit(self) -> Bool { @session.has_quit() }

pub fn Player.window_size(edit self) -> (Int, Int) {
  screen = @screen_after("")
  (screen.columns, screen.rows)
}

pub fn Player.resize(edit self, size: (Int, Int)) {
  @session.resize(size)
  _ = @press("")
}

pub fn Player.selected_spot(self) -> Spot {
  match @now().selected() {
    :top(cabinet) => (cabinet, -1)
    :drawer(drawer) => (drawer.cabinet, drawer.row)
  }
}

fn Player.way_to(self, spot: Spot) -> Text { arrows_between(@selected_spot(), spot).join("") }

pub fn arrows_between(from: Spot, to: Spot) -> List<Text> {
  var keys = List<Text>()
  for _ in from.0..to.0 { keys.push(right) }
  for _ in to.0..from.0 { keys.push(left) }
  for _ in from.1..to.1 { keys.push(down) }
  for _ in to.1..from.1 { keys.push(up) }
  keys
}

// Walks to a drawer such as "C1", or to a top such as "C".
pub fn Player.walk_to(edit self, name: Str) { _ = @press(@way_to(spot_named(name))) }

// The keys that walk to a drawer and pull it.
pub fn Player.keys_to_pull(self, drawer: Drawer) -> Text {
  "{@way_to((drawer.cabinet, drawer.row))}\r"
}

pub fn Player.pull(edit self, drawer: Drawer) -> Text { @press(@keys_to_pull(drawer)) }

pub fn Player.pull_named(edit self, name: Str) -> Text { @press("{@way_to(spot_named(name))}\r") }

// Opens the first two cabinets.
pub fn Player.take_ten_looks(edit self) {
  for drawer in all_drawers[..10] { _ = @pull(drawer) }
}

// Takes the ten looks, and calls the first customer.
pub fn Player.open_shop(edit self) -> Text {
  @take_ten_looks()
  @press("c")
}

pub fn Player.shut_drawers(self) -> List<Drawer> {
  all_drawers.filter(drawer => not @now().game.opened.has(drawer))
}

pub fn Player.wanted(self) -> Item { game.wanted_in(@now().game) }

pub fn Player.right_drawer(self) -> Drawer { game.right_drawer_in(@now().game) }

// Opens each of these drawers in turn, and presses c after each.
pub fn Player.serve(edit self, names: Str) {
  for name in names.words() {
    _ = @pull_named(name)
    _ = @press("c")
  }
}

// Serves everyone on the first try, and closes up.
pub fn Player.serve_everyone(edit self) -> Text {
  for _ in 0..6 { @serve(@right_drawer().name()) }
  @press("")
}

// With the chalk in hand, presses a feature's key on the place until it has this label.
pub fn Player.write(edit self, name: Str, label: Str) {
  feature = Feature.all.first_where(each => each.labels.has(label)) else panic("no such label")
  @walk_to(name)
  for _ in 0..5 {
    _ = @press(feature.title[..1].lower_ascii())
    if @now().chalk.mark(@now().selected())?.label() == label { return }
  }

  panic("the key never came to {label}")
}

// Takes up the chalk, writes each label on its place, and puts it down.
pub fn Player.chalk_up(edit self, marks: [(Str, Str)]) -> Frame {
  _ = @press("k")
  for (name, label) in marks { @write(name, label) }
  @screen_after("k")
}
