// Draws the notebook: a table of the things seen so far, under the filter.
import extra/term_ui as ui
import extra/tui { Color, Run, Style }
import ./items { Feature, Item, value_count }
import ./notebook { Entry }
import ./places { Place }
import ./scene { Scene }

const place_width = 6
const name_width = 15
const feature_width = 11

// The heading, the titles and the filter.
const rows_above_entries = 3

// Each value has a color, so that a column in which they all agree stands out.
const value_colors: [Color; value_count] = [:cyan, :yellow, :magenta, :green, :usual]
const muted = Style { dim: true }

pub fn show(scene: Scene) {
  ui.with_size((columns, rows) => {
    height = max(rows - rows_above_entries, 0)
    listed = notebook.entries(scene.game, scene.filter)
    start = notebook.page_start(listed, scene.selected_drawer(), height)
    page = listed[start..].first_items(height)
    heading(scene, listed.size, above: start, below: listed.size - start - page.size, columns)
    titles()
    filter_row(scene)
    entry_rows(listed, start, start + page.size, scene.selected())
    if page.is_empty() and scene.filter.is_set() {
      ui.label("Nothing you've seen matches. Press x to clear the filter.", align: :center)
    }
  })
}

fn heading(scene: Scene, listed: Size, above: Int, below: Int, columns: Size) {
  seen = notebook.entries(scene.game).size
  matching = if scene.filter.is_set() { "{listed} of " } else { "" }
  var text = "── Notebook: {matching}{seen} things seen "
  if above > 0 { text.add("── {above} above ") }
  if below > 0 { text.add("── {below} below ") }
  ui.label(text + "─".repeat(max(columns - text.char_count(), 0)), style: muted)
}

// A title's first letter is the key that filters by it.
fn titles() {
  var runs: List<Run> = [cell("", place_width + name_width, muted)]
  for feature in Feature.all {
    runs.push(Run { text: feature.title[..1], style: Style { bold: true, underline: true } })
    runs.push(cell(feature.title[1..], feature_width - 1, Style { bold: true }))
  }

  ui.styled_text(runs, wraps: false)
}

fn filter_row(scene: Scene) {
  var runs: List<Run> = [cell("", place_width, muted), cell("Filter:", name_width, muted)]
  for feature in Feature.all {
    if scene.filter.value(feature) is some(value) {
      label = feature.label(value)
      runs.push(Run { text: label, style: Style { color: value_colors[value], reverse: true } })
      runs.push(cell("", feature_width - label.size, muted))
    } else {
      runs.push(cell("any", feature_width, muted))
    }
  }

  ui.styled_text(runs, wraps: false)
}

// Draws the entries from `start` up to `end`. A drawer is named once, and a bracket joins its
// things. An arrow points to any that are off the page, since just a few may suggest a rule that
// isn't there.
fn entry_rows(listed: [Entry], start: Size, end: Size, selected: Place) {
  require end <= listed.size

  for index in start..end {
    entry = listed[index]
    has_more_above = listed.get(index - 1)?.drawer == entry.drawer
    has_more_below = listed.get(index + 1)?.drawer == entry.drawer
    is_named = index == start or not has_more_above
    is_selected = selected == :drawer(entry.drawer)
    marker = if index == start and has_more_above {
      "↑"
    } else if index == end - 1 and has_more_below {
      "↓"
    } else if is_named and is_selected {
      "▶"
    } else {
      " "
    }

    place = if is_named { entry.drawer.name() } else if has_more_below { " │" } else { " └" }
    item_row("{marker} {place}", entry.item, bold: is_selected)
  }
}

pub fn item_row(place: Str, item: Item, bold: Bool) {
  style = Style { bold }
  var runs: List<Run> = [cell(place, place_width, style), cell(item.name(), name_width, style)]
  for feature in Feature.all {
    color = value_colors[item.value(feature)]
    runs.push(cell(item.label(feature), feature_width, Style { color, bold }))
  }

  ui.styled_text(runs, wraps: false)
}

fn cell(text: Str, width: Size, style: Style) -> Run { Run { text: text.pad_end(width), style } }
