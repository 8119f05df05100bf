// How the screen is laid out.
import extra/term_ui as ui
import extra/tui { Style }
import ./app { App, LastKey }
import ./cabinets_view
import ./game { Game, customer_count }
import ./keyboard
import ./letter
import ./notebook_view
import ./scene { Scene }
import ./story { Mood }

const min_columns = 80
const min_rows = 22
const rows_for_rails = 32

const muted = Style { dim: true }

// This runs again after every key. Only the keyboard changes the state, and the rest draws it.
pub fn show(edit state: App) {
  ui.with_size((columns, rows) => {
    is_too_small = columns < min_columns or rows < min_rows
    keyboard.listen(edit state, is_too_small)
    if is_too_small {
      return ui.text(
        "The workshop needs {min_columns} columns and {min_rows} rows. Press q to quit."
      )
    }

    ui.row(height: :fill, () => {
      ui.spacer()
      ui.column(width: :fixed(min_columns), padding: (1, 0), () => {
        if state.is_reading_letter { letter.show() } else { show_workshop(state, rows) }
      })

      ui.spacer()
    })
  })
}

fn show_workshop(state: App, rows: Size) {
  scene = state.now()
  show_header(scene)
  cabinets_view.show(scene, has_rails: rows >= rows_for_rails)
  show_narration(scene, state.last_key)
  notebook_view.show(scene)
  if scene.is_holding_chalk() { show_chalk_keys() } else { show_usual_keys(scene) }
}

fn show_usual_keys(scene: Scene) {
  keys = if scene.game.stage is not :over {
    "mulws filter  x clear  k chalk  c call"
  } else if scene.is_reviewing_chalk() {
    "mulws filter  x clear  k labels  n new"
  } else if scene.chalk.is_used {
    "mulws filter  x clear  k chalk  n new"
  } else {
    "m u l w s filter  x clear  n new game"
  }

  ui.label("←↑↓→ move  Enter open  {keys}  ? help  q quit", style: muted)
}

fn show_chalk_keys() {
  ui.row(gap: 2, () => {
    ui.label(" Chalk in hand ", style: Style { bold: true, reverse: true })
    ui.label("mulws write or step on  MULWS step back  x rub out  z undo")
  })

  ui.label("←↑↓→ move, up to the tops  k, Enter or Space put down  c call  ? help  q quit")
}

fn show_header(scene: Scene) {
  ui.row(gap: 1, () => {
    ui.label("The Old Carpenter's Drawers", style: Style { bold: true })
    ui.label("No. {scene.workshop_number}", style: muted, width: :fill)
    ui.label(progress(scene.game), style: Style { bold: true })
  })
}

fn progress(played: Game) -> Text {
  if played.stage is :browsing { return "{played.looks_left.with_noun("look", "looks")} left" }
  "Found {played.finds} of {customer_count}   Score {played.score()}"
}

table mood_style(mood: Mood) -> Style {
  :plain => Style {}
  :good  => Style { color: :green, bold: true }
  :bad   => Style { color: :red, bold: true }
}

// The request lines up with the notebook's columns, to be compared with what's below it.
fn show_narration(scene: Scene, last_key: LastKey) {
  tally = scene.chalk_tally()
  ui.column(height: :fixed(if tally is none { 3 } else { 4 }), () => {
    for line in story.narration(scene, last_key) {
      ui.label(line.text, style: mood_style(line.mood))
    }

    if tally is some(counts) {
      ui.label(story.chalk_line(counts), style: Style { bold: true })
    }

    match scene.game.stage {
      :searching(item) => notebook_view.item_row("Find:", item, bold: true)
      :served(item) => notebook_view.item_row("Found", item, bold: false)
      :over => ui.label(story.parting_line(scene))
      :browsing => {}
    }
  })
}
