// Draws the row of cabinets.
import extra/term_ui as ui
import extra/tui { Color, Frame, Style }
import ./chalk { Mark }
import ./filing { Drawer, Slot, side }
import ./items { Item }
import ./places { Place }
import ./scene { Scene }

const face_width = 11
const mark_width = face_width - 2
const cabinet_spacing = face_width + 4
const left_margin = 3

const carcass = Style { color: :numbered(137) }
const shut_face = Style { color: :numbered(222), background: :numbered(94) }
const open_face = Style { color: :numbered(250), background: :numbered(235) }
const partly_matching_face = Style { ..open_face, color: :numbered(220) }
const matching_face = Style { color: :numbered(231), background: :numbered(28), bold: true }
const pointer = Style { bold: true }
const flag_color = Color.numbered(210)

// With room to spare there's a rail between drawers, and otherwise an underline parts them.
pub fn show(scene: Scene, has_rails: Bool) {
  row_spacing = if has_rails { 2 } else { 1 }
  height = (side - 1) * row_spacing + 3
  ui.canvas(height: :fixed(height), (edit frame) => {
    for row in 0..side {
      frame.put(1, 1 + row * row_spacing, "{row + 1}", Style { dim: true })
    }

    for cabinet in 0..side {
      left = left_margin + cabinet * cabinet_spacing
      draw_carcass(edit frame, scene, cabinet, left, height)
      for row in 0..side {
        top = 1 + row * row_spacing
        draw_drawer(edit frame, scene, Drawer { cabinet, row }, left, top, not has_rails)
      }
    }
  })
}

// The mark that a place shows. It gives way to his labels, and on an opened drawer to the filter.
fn shown_mark(scene: Scene, place: Place) -> Mark? {
  if scene.shown_system() is not none { return none }
  if place is :drawer(drawer) and scene.game.opened.has(drawer) and scene.filter.is_set() {
    return none
  }

  scene.chalk.mark(place)
}

// During the day only what's been seen can flag a mark, and at the end his system does.
fn is_flagged(scene: Scene, place: Place) -> Bool {
  claim result == match shown_mark(scene, place) {
    none => false
    some(mark) if scene.game.stage is :over =>
      not chalk.is_his_label(scene.game.hidden_system(), place, mark)
    some(mark) => chalk.has_seen_misfit(scene.game, place, mark)
  }

  mark = shown_mark(scene, place) else return false
  match scene.game.revealed_system() {
    none => mark.is_contradicted(scene.game, place)
    some(system) => not mark.is_right(system, place)
  }
}

// What's written on a cabinet's top and base. The labels only go on when the game is over.
fn plates(scene: Scene, cabinet: Slot) -> (Text, Text) {
  // At the end, a top has the letter under which the notebook lists its things, and their label.
  claim if scene.game.revealed_system() is some(system) and scene.mode is not :reviewing(_) {
    result.1 == "by {system.drawers_by[cabinet].title.lower_ascii()}" and every item: Item {
      if system.place(item).cabinet == cabinet {
        result.0 == "{system.place(item).name()[..1]} {item.label(system.cabinets_by)}"
      }
    }
  } else {
    result.1 == "" and match scene.chalk.mark(:top(cabinet)) {
      some(mark) => result.0 == "{filing.cabinet_name(cabinet)} {mark.label()}"
      none => result.0 == filing.cabinet_name(cabinet)
    }
  }

  name = filing.cabinet_name(cabinet)
  if shown_mark(scene, :top(cabinet)) is some(mark) { return ("{name} {mark.label()}", "") }
  system = scene.shown_system() else return (name, "")
  label = system.cabinets_by.label(system.cabinet_value(cabinet))
  ("{name} {label}", "by {system.drawers_by[cabinet].title.lower_ascii()}")
}

fn draw_carcass(edit frame: Frame, scene: Scene, cabinet: Slot, left: Size, height: Size) {
  (top, base) = plates(scene, cabinet)
  draw_front(edit frame, scene, :top(cabinet), left, 0, centered(spaced(top), "━"), carcass)
  for row in 1..height - 1 { frame.put(left, row, "┠{centered("", "─")}┨", carcass) }
  frame.put(left, height - 1, "┗{centered(base, "━")}┛", carcass)
}

fn draw_drawer(
  edit frame: Frame,
  scene: Scene,
  drawer: Drawer,
  left: Size,
  top: Int,
  underline: Bool,
) {
  (text, style) = face(scene, drawer)
  front = centered(text, " ")
  draw_front(edit frame, scene, :drawer(drawer), left, top, front, Style { ..style, underline })
}

// Draws a top or a drawer between the cabinet's sides, which become pointers when it's selected.
fn draw_front(
  edit frame: Frame,
  scene: Scene,
  place: Place,
  left: Size,
  top: Int,
  text: Str,
  style: Style,
) {
  is_selected = place == scene.selected()
  if is_selected {
    frame.put(left, top, "▶{text}◀", pointer)
  } else {
    frame.put(left, top, if place is :top(_) { "┏{text}┓" } else { "┃{text}┃" }, carcass)
  }

  front = Style { ..style, reverse: is_selected }
  if not is_flagged(scene, place) { return frame.put(left + 1, top, text, front) }

  // The longest marks fill a top, so its flag takes the corner. A drawer's ends its face.
  flagged = Style { ..front, color: flag_color, bold: true }
  frame.put(left + 1, top, text, flagged)
  frame.put(left + face_width + if place is :top(_) { 1 } else { 0 }, top, "✗", flagged)
}

// A shut drawer shows its handle, and an opened one a dot for each thing in it, unless it shows a
// mark. A drawer lights up when everything in it passes the filter.
fn face(scene: Scene, drawer: Drawer) -> (Text, Style) {
  // Unless his labels show, every shut drawer looks the same, but for the player's own mark.
  spec shows_marks = scene.game.stage is not :over or scene.mode is :reviewing(_)
  claim if shows_marks and not scene.game.opened.has(drawer) {
    result.1 == shut_face and match scene.chalk.mark(:drawer(drawer)) {
      some(mark) => result.0 == marked_face(mark, is_opened: false)
      none => result.0 == "╺━╸"
    }
  }

  // An opened drawer shows its mark while no filter is set.
  claim if shows_marks and scene.game.opened.has(drawer) and not scene.filter.is_set() {
    if scene.chalk.mark(:drawer(drawer)) is some(mark) {
      result.0 == marked_face(mark, is_opened: true)
    }
  }

  // His label is true of anything that belongs in the drawer.
  claim if scene.game.revealed_system() is some(system) and scene.mode is not :reviewing(_) {
    every item: Item {
      if system.puts(item, drawer) { result.0 == item.label(system.drawers_by[drawer.cabinet]) }
    }
  }

  // A drawer is fully lit if all its things match, and partly lit if only some do.
  claim if scene.game.seen_in(drawer) is some(contents) {
    result.1
      == if not scene.filter.is_set() {
        open_face
      } else if every item in contents { scene.filter.is_met_by(item) } {
        matching_face
      } else if any item in contents { scene.filter.is_met_by(item) } {
        partly_matching_face
      } else {
        open_face
      }
  }

  (face_text(scene, drawer), face_style(scene, drawer))
}

fn face_text(scene: Scene, drawer: Drawer) -> Text {
  if shown_mark(scene, :drawer(drawer)) is some(mark) {
    return marked_face(mark, is_opened: scene.game.opened.has(drawer))
  }

  if scene.shown_system() is some(system) {
    return system.drawers_by[drawer.cabinet].label(system.drawer_value(drawer))
  }

  contents = scene.game.seen_in(drawer) else return "╺━╸"
  if not scene.filter.is_set() { return contents.map(_ => "▪").join(" ") }
  contents.map(item => if scene.filter.accepts(item) { "●" } else { "·" }).join(" ")
}

// A mark is written across a shut drawer's handle, or between two of an opened one's dots.
fn marked_face(mark: Mark, is_opened: Bool) -> Text {
  if is_opened { return "▪{centered(mark.label(), " ", mark_width)}▪" }
  "╺{centered(spaced(mark.label(), mark_width), "━", mark_width)}╸"
}

fn face_style(scene: Scene, drawer: Drawer) -> Style {
  contents = scene.game.seen_in(drawer) else return shut_face
  if not scene.filter.is_set() { return open_face }

  matches = contents.count(item => scene.filter.accepts(item))
  if matches == contents.size { return matching_face }
  if matches > 0 { partly_matching_face } else { open_face }
}

// Sets words off from the line that they're written on with spaces, as far as there's room for
// them.
fn spaced(words: Str, width: Size = face_width) -> Text {
  if words.char_count() + 2 <= width { " {words} " } else { words.pad_end(width) }
}

fn centered(text: Str, fill: Str, width: Size = face_width) -> Text {
  spare = width - text.char_count()
  "{fill.repeat(spare / 2)}{text}{fill.repeat(spare - spare / 2)}"
}
