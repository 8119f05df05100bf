// Draws the row of cabinets.
import extra/term_ui as ui
import extra/tui { Frame, Style }
import ./app { App }
import ./filing { Drawer, Slot, side }
import ./items { Item }

const face_width = 11
const cabinet_spacing = face_width + 4
const left_margin = 3

const carcass = Style { color: :numbered(137) }
const shut_face = Style { color: :numbered(222), background: :numbered(94) }
const open_face = Style { color: :numbered(250), background: :numbered(235) }
const partly_matching_face = Style { ..open_face, color: :numbered(220) }
const matching_face = Style { color: :numbered(231), background: :numbered(28), bold: true }
const pointer = Style { bold: true }

// With room to spare there's a rail between drawers, and otherwise an underline parts them.
pub fn show(state: App, has_rails: Bool) {
  row_spacing = if has_rails { 2 } else { 1 }
  height = (side - 1) * row_spacing + 3
  ui.canvas(height: :fixed(height), (edit frame) => {
    for row in 0..side {
      frame.put(1, 1 + row * row_spacing, "{row + 1}", Style { dim: true })
    }

    for cabinet in 0..side {
      left = left_margin + cabinet * cabinet_spacing
      draw_carcass(edit frame, plates(state, cabinet), left, height)
      for row in 0..side {
        top = 1 + row * row_spacing
        draw_drawer(edit frame, state, Drawer { cabinet, row }, left, top, not has_rails)
      }
    }
  })
}

// What's written on a cabinet's top and base. The labels only go on when the game is over.
fn plates(state: App, cabinet: Slot) -> (Text, Text) {
  // At the end, a top has the letter under which the notebook lists its things, and their label.
  claim if state.game.revealed_system() is some(system) {
    result.1 == "by {system.drawers_by[cabinet].title.lower_ascii()}" and every item: Item {
      if system.place(item).cabinet == cabinet {
        result.0 == "{system.place(item).name()[..1]} {item.label(system.cabinets_by)}"
      }
    }
  } else {
    result.0 == filing.cabinet_name(cabinet) and result.1 == ""
  }

  name = filing.cabinet_name(cabinet)
  system = state.game.revealed_system() else return (name, "")
  label = system.cabinets_by.label(system.cabinet_value(cabinet))
  ("{name} {label}", "by {system.drawers_by[cabinet].title.lower_ascii()}")
}

fn draw_carcass(edit frame: Frame, plate: (Text, Text), left: Size, height: Size) {
  frame.put(left, 0, "┏{centered(spaced(plate.0), "━")}┓", carcass)
  for top in 1..height - 1 { frame.put(left, top, "┠{centered("", "─")}┨", carcass) }
  frame.put(left, height - 1, "┗{centered(plate.1, "━")}┛", carcass)
}

fn draw_drawer(
  edit frame: Frame,
  state: App,
  drawer: Drawer,
  left: Size,
  top: Int,
  underline: Bool,
) {
  (text, style) = face(state, drawer)
  is_selected = drawer == state.cursor
  if is_selected {
    frame.put(left, top, "▶{centered("", " ")}◀", pointer)
  } else {
    frame.put(left, top, "┃{centered("", " ")}┃", carcass)
  }

  frame.put(left + 1, top, centered(text, " "), Style { ..style, underline, reverse: is_selected })
}

// A shut drawer shows its handle, and an opened one a mark for each thing in it. A drawer lights
// up when everything in it passes the filter.
fn face(state: App, drawer: Drawer) -> (Text, Style) {
  // Until the game is over, every shut drawer looks the same.
  claim if state.game.stage is not :over and not state.game.opened.has(drawer) {
    result.0 == "╺━╸" and result.1 == shut_face
  }

  // Then its label is true of anything that belongs in it.
  claim if state.game.revealed_system() is some(system) {
    every item: Item {
      if system.puts(item, drawer) { result.0 == item.label(system.drawers_by[drawer.cabinet]) }
    }
  }

  // A drawer is fully lit if all its things match, and partly lit if only some do.
  claim if state.game.seen_in(drawer) is some(contents) {
    result.1
      == if not state.filter.is_set() {
        open_face
      } else if every item in contents { state.filter.is_met_by(item) } {
        matching_face
      } else if any item in contents { state.filter.is_met_by(item) } {
        partly_matching_face
      } else {
        open_face
      }
  }

  (face_text(state, drawer), face_style(state, drawer))
}

fn face_text(state: App, drawer: Drawer) -> Text {
  if state.game.revealed_system() is some(system) {
    return system.drawers_by[drawer.cabinet].label(system.drawer_value(drawer))
  }

  contents = state.game.seen_in(drawer) else return "╺━╸"
  if not state.filter.is_set() { return contents.map(_ => "▪").join(" ") }
  contents.map(item => if state.filter.accepts(item) { "●" } else { "·" }).join(" ")
}

fn face_style(state: App, drawer: Drawer) -> Style {
  contents = state.game.seen_in(drawer) else return shut_face
  if not state.filter.is_set() { return open_face }

  matches = contents.count(item => state.filter.accepts(item))
  if matches == contents.size { return matching_face }
  if matches > 0 { partly_matching_face } else { open_face }
}

// Sets a cabinet's top off from the frame with spaces, as far as there's room for them.
fn spaced(top: Str) -> Text {
  if top.char_count() + 2 <= face_width { " {top} " } else { top.pad_end(face_width) }
}

fn centered(text: Str, fill: Str) -> Text {
  spare = face_width - text.char_count()
  "{fill.repeat(spare / 2)}{text}{fill.repeat(spare - spare / 2)}"
}
