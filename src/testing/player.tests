// A player at the keyboard. A Session runs the view with no terminal.
import extra/term_ui as ui
import extra/tui { Frame }
import /src/app { App }
import /src/filing { Drawer, all_drawers }
import /src/game
import /src/items { Feature, Item }
import /src/scene { Scene }
import /src/view
import ./screen { position }

pub const up = "\x1b[A"
pub const down = "\x1b[B"
pub const right = "\x1b[C"
pub const left = "\x1b[D"

pub type Player { pub state: App, session: ui.Session }

pub fn sit_down(workshop_number: Int = 1, size: (Int, Int) = (80, 24)) -> Player {
  Player { state: App.new(workshop_number), session: ui.Session.new(size) }
}

pub fn Player.now(self) -> read Scene { @state.now() }

// Returns the screen, with its colors, after these keys are typed.
pub fn Player.screen_after(edit self, keys: Str) -> Frame {
  @session.send_keys(keys)
  @session.render((edit provider) => with ui.View = edit provider { view.show(edit @state) })
}

// Returns the text on the screen after these keys are typed.
pub fn Player.press(edit self, keys: Str) -> Text { @screen_after(keys).text() }

pub fn Player.has_quit(self) -> Bool { @session.has_quit() }

pub fn Player.resize(edit self, size: (Int, Int)) {
  @session.resize(size)
  _ = @press("")
}

// The arrows that lead to a drawer, or with a row of -1 to a top.
pub fn Player.way_to(self, cabinet: Int, row: Int) -> Text {
  across = cabinet - @now().selected_drawer().cabinet
  along = row - if @now().selected() is :drawer(drawer) { drawer.row } else { -1 }
  sideways = if across < 0 { left.repeat(-across) } else { right.repeat(across) }
  upright = if along < 0 { up.repeat(-along) } else { down.repeat(along) }
  sideways + upright
}

// Walks to a drawer with the arrows, and pulls it.
pub fn Player.pull(edit self, drawer: Drawer) -> Text {
  @press("{@way_to(drawer.cabinet, drawer.row)}\r")
}

// Opens the first two cabinets, and calls a customer.
pub fn Player.open_shop(edit self) -> Text {
  for drawer in all_drawers[..10] { _ = @pull(drawer) }
  @press("c")
}

pub fn Player.wanted(self) -> Item {
  :searching(item) = @now().game.stage else panic("nobody is waiting")
  item
}

pub fn Player.right_drawer(self) -> Drawer { game.right_drawer_in(@now().game) }

// A player who carries on from this moment, in the smallest window.
pub fn resume(moment: App) -> Player { Player { state: moment, session: ui.Session.new((80, 22)) } }

// Walks to the drawer with this name, such as "C1", and pulls it.
pub fn Player.pull_named(edit self, name: Str) -> Text {
  @pull(all_drawers.first_where(drawer => drawer.name() == name) else panic("no such drawer"))
}

// Opens each of these drawers in turn, and presses c after each.
pub fn Player.serve(edit self, names: Str) {
  for name in names.words() {
    _ = @pull_named(name)
    _ = @press("c")
  }
}

// Serves everyone on the first try, and closes up.
pub fn Player.serve_everyone(edit self) -> Text {
  for _ in 0..6 {
    _ = @pull(@right_drawer())
    _ = @press("c")
  }

  @press("")
}

pub fn walk_to(edit player: Player, name: Str) {
  (cabinet, row) = position(name)
  _ = player.press(player.way_to(cabinet, row))
}

// With the chalk in hand, presses a feature's key on the place until it has this label.
pub fn write(edit player: Player, name: Str, label: Str) {
  feature = Feature.all.first_where(each => each.labels.has(label)) else panic("no such label")
  walk_to(edit player, name)
  for _ in 0..5 {
    _ = player.press(feature.title[..1].lower_ascii())
    if player.now().chalk.mark(player.now().selected())?.label() == label { return }
  }

  panic("the key never came to {label}")
}

// Takes up the chalk, writes each label on its place, and puts it down.
pub fn chalk_up(edit player: Player, marks: [(Str, Str)]) -> Frame {
  _ = player.press("k")
  for (name, label) in marks { write(edit player, name, label) }
  player.screen_after("k")
}
