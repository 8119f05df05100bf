// How the screen is laid out, and what each key does.
import extra/term_ui as ui
import extra/tui { Style }
import ./app { App, LastKey, Question, random_workshop }
import ./cabinets_view
import ./game { Game, customer_count }
import ./items { Feature }
import ./letter
import ./notebook_view
import ./scene { Scene, Turn }
import ./story { Mood }

const min_columns = 80
const min_rows = 22
const rows_for_rails = 32

const muted = Style { dim: true }

// This runs again after every key, so the state only changes inside a handler.
pub fn show(edit state: App) {
  if ui.is_pressed(:char('q')) { ui.quit() }
  ui.with_size((columns, rows) => {
    is_too_small = columns < min_columns or rows < min_rows

    // This sees each key before any other handler, and keeps from them one that asks a question.
    // Nothing is asked where it couldn't be read.
    ui.intercept_keys(event => {
      state.begin_key(
        if is_too_small or state.is_reading_letter { none } else { question_of(event) }
      )
    })

    // The other keys are ignored, so that nobody spends a look that they can't see.
    if is_too_small {
      return ui.text(
        "The workshop needs {min_columns} columns and {min_rows} rows. Press q to quit."
      )
    }

    ui.row(height: :fill, () => {
      ui.spacer()
      ui.column(width: :fixed(min_columns), padding: (1, 0), () => {
        if state.is_reading_letter { read_letter(edit state) } else { play(edit state, rows) }
      })

      ui.spacer()
    })
  })
}

table question_of(event: tui.Event) -> Question? {
  :key(:char('q'), :plain) => :quit
  :key(:char('n'), :plain) => :start_again
  :key(:enter, :plain)     => :open
  :key(:char(' '), :plain) => :open
  else                     => none
}

fn read_letter(edit state: App) {
  if ui.is_pressed(:escape) or ui.is_pressed(:char('?')) { state.is_reading_letter = false }
  if is_enter_or_space_pressed() {
    state.is_reading_letter = false
    state.last_key = :came_back
  }

  letter.show()
}

fn play(edit state: App, rows: Size) {
  handle_keys(edit state)
  scene = state.now()
  header(scene)
  cabinets_view.show(scene, has_rails: rows >= rows_for_rails)
  narration(scene, state.last_key)
  notebook_view.show(scene)
  if scene.is_holding_chalk() { chalk_keys() } else { usual_keys(scene) }
}

fn usual_keys(scene: Scene) {
  keys = if scene.game.stage is not :over {
    "mulws filter  x clear  k chalk  c call"
  } else if scene.is_reviewing_chalk() {
    "mulws filter  x clear  k labels  n new"
  } else if scene.chalk.is_used {
    "mulws filter  x clear  k chalk  n new"
  } else {
    "m u l w s filter  x clear  n new game"
  }

  ui.label("←↑↓→ move  Enter open  {keys}  ? help  q quit", style: muted)
}

fn chalk_keys() {
  ui.row(gap: 2, () => {
    ui.label(" Chalk in hand ", style: Style { bold: true, reverse: true })
    ui.label("mulws write or step on  MULWS step back  x rub out  z undo")
  })

  ui.label("←↑↓→ move, up to the tops  k, Enter or Space put down  c call  ? help  q quit")
}

fn handle_keys(edit state: App) {
  if ui.is_pressed(:left) { state.move(:left) }
  if ui.is_pressed(:right) { state.move(:right) }
  if ui.is_pressed(:up) { state.move(:up) }
  if ui.is_pressed(:down) { state.move(:down) }
  if ui.is_pressed(:char('c')) { state.act(:move_on) }
  if ui.is_pressed(:char('n')) { state.start_again(random_workshop()) }
  if ui.is_pressed(:char('z')) { take_back(edit state) }
  if ui.is_pressed(:char('?')) { state.is_reading_letter = true }
  if state.now().is_holding_chalk() {
    handle_chalk_keys(edit state)
  } else {
    handle_usual_keys(edit state)
  }
}

fn take_back(edit state: App) {
  had_chalk = state.now().is_holding_chalk()
  if not state.take_back() {
    state.last_key = :nothing_to_take_back
  } else if had_chalk and not state.now().is_holding_chalk() {
    state.last_key = :came_back
  }
}

fn handle_usual_keys(edit state: App) {
  if is_enter_or_space_pressed() { state.act(:pull) }
  if ui.is_pressed(:char('k')) {
    if state.now().game.stage is :over {
      state.act(:swap_labels)
    } else {
      state.act(:take_up_chalk)
    }
  }

  if ui.is_pressed(:char('x')) { state.act(:clear_filter) }
  if pressed_feature() is some((feature, step)) { state.act(:turn_filter(feature, step)) }
}

fn handle_chalk_keys(edit state: App) {
  if ui.is_pressed(:char('k')) { state.act(:put_down_chalk) }
  if is_enter_or_space_pressed() {
    state.act(:put_down_chalk)
    state.last_key = :came_back
  }

  if ui.is_pressed(:char('x')) { state.act(:rub_out_mark) }
  if pressed_feature() is some((feature, step)) { state.act(:write_mark(feature, step)) }
}

fn is_enter_or_space_pressed() -> Bool { ui.is_pressed(:enter) or ui.is_pressed(:char(' ')) }

// The feature whose initial was pressed, and a step through its values, which Shift turns backward.
fn pressed_feature() -> (Feature, Turn)? {
  for feature in Feature.all {
    initial = Char(feature.title[0])
    if ui.is_pressed(:char(initial.lower_ascii())) { return (feature, 1) }
    if ui.is_pressed(:char(initial)) { return (feature, -1) }
  }

  none
}

fn header(scene: Scene) {
  ui.row(gap: 1, () => {
    ui.label("The Old Carpenter's Drawers", style: Style { bold: true })
    ui.label("No. {scene.workshop_number}", style: muted, width: :fill)
    ui.label(progress(scene.game), style: Style { bold: true })
  })
}

fn progress(played: Game) -> Text {
  if played.stage is :browsing { return "{played.looks_left.with_noun("look", "looks")} left" }
  "Found {played.finds} of {customer_count}   Score {played.score()}"
}

table mood_style(mood: Mood) -> Style {
  :plain => Style {}
  :good  => Style { color: :green, bold: true }
  :bad   => Style { color: :red, bold: true }
}

// The request lines up with the notebook's columns, to be compared with what's below it.
fn narration(scene: Scene, last_key: LastKey) {
  tally = scene.chalk_tally()
  ui.column(height: :fixed(if tally is none { 3 } else { 4 }), () => {
    for line in story.narration(scene, last_key) {
      ui.label(line.text, style: mood_style(line.mood))
    }

    if tally is some(counts) {
      ui.label(story.chalk_line(counts), style: Style { bold: true })
    }

    match scene.game.stage {
      :searching(item) => notebook_view.item_row("Find:", item, bold: true)
      :served(item) => notebook_view.item_row("Found", item, bold: false)
      :over => ui.label(story.parting_line(scene))
      :browsing => {}
    }
  })
}
