// Reads things off a screen of 80 columns.
import extra/tui { Frame, Style }
import /src/filing { Drawer, all_drawers }

// The cabinet and row of a drawer such as "C1", or of a top such as "C", whose row is -1.
pub fn position(name: Str) -> (Int, Int) {
  (Int(name[0]) - Int('A'), if name.size == 1 { -1 } else { Int(name[1]) - Int('1') })
}

// The text and style of `width` cells, from this column and row, which have to be of one style.
pub fn read_cells(screen: Frame, column: Int, row: Int, width: Int) -> (Text, Style) {
  cells = screen.runs()[row].flat_map(run => run.text.char_list().map(char => (char, run.style)))
  chosen = cells[column..column + width]
  expect chosen.all(cell => cell.1 == chosen[0].1)
  (chosen.map(cell => "{cell.0}").join("").trim(), chosen[0].1)
}

// The front of a drawer, in a window of 80 columns. One of 32 rows or more has rails.
pub fn read_face(screen: Frame, drawer: Drawer) -> (Text, Style) {
  spacing = if screen.rows >= 32 { 2 } else { 1 }
  read_cells(screen, 5 + 15 * drawer.cabinet, 2 + spacing * drawer.row, 11)
}

// The words that are written on a cabinet's top or base.
pub fn read_plate(screen: Frame, cabinet: Int, row: Int) -> Text {
  read_cells(screen, 5 + 15 * cabinet, row, 11).0.replace("━", "").trim()
}

pub fn read_tops(screen: Frame) -> List<Text> {
  List.filled_by(5, cabinet => read_plate(screen, cabinet, 1))
}

// What's on the front of a drawer or a top, without color.
pub fn front(screen: Frame, name: Str) -> Text {
  (cabinet, row) = position(name)
  chars = screen.text().lines()[2 + row].char_list()[5 + 15 * cabinet..16 + 15 * cabinet]
  chars.map(char => "{char}").join("").trim()
}

// The drawers and tops that bear a flag, without color.
pub fn flagged(screen: Frame) -> List<Text> {
  var names = List<Text>()
  for cabinet in ["A", "B", "C", "D", "E"] {
    for row in ["", "1", "2", "3", "4", "5"] {
      (across, down_to) = position(cabinet + row)
      line = screen.text().lines()[2 + down_to].char_list()
      if line[4 + 15 * across..17 + 15 * across].has('✗') { names.push(cabinet + row) }
    }
  }

  names
}

pub fn lit(screen: Frame) -> List<Text> {
  all_drawers
    .filter(drawer => read_face(screen, drawer).1.background == :numbered(28))
    .map(drawer => drawer.name())
}

// The three lines under the cabinets, in a window without rails.
pub fn story_lines(screen: Str) -> List<Text> { screen.lines()[8..11].map(line => "{line.trim()}") }

// The values in the filter's row, such as "steel any any any bought".
pub fn filter_of(screen: Frame) -> Text {
  row = screen.text().lines().first_where(line => line.contains("Filter:")) else panic("no filter")
  row.words().list()[1..].join(" ")
}

pub fn has_chalk(screen: Frame) -> Bool { screen.text().contains("Chalk in hand") }
