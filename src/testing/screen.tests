// Reads things off a screen of 80 columns.
import extra/tui { Frame, Style }
import /src/filing { Drawer, all_drawers }

// A drawer's cabinet and row, or with a row of -1, a cabinet's top.
pub type Spot = (Int, Int)

// A drawer such as "C1", or a top such as "C".
pub fn spot_named(name: Str) -> Spot {
  (Int(name[0]) - Int('A'), if name.size == 1 { -1 } else { Int(name[1]) - Int('1') })
}

// Where the cabinets are. Nothing else in the tests works that out.
const front_width = 11

fn front_column(cabinet: Int) -> Int { 5 + 15 * cabinet }

// A window of 32 rows or more has a rail between drawers.
pub fn line_of_row(screen: Frame, row: Int) -> Int {
  if row == -1 { 1 } else if screen.rows >= 32 { 2 + 2 * row } else { 2 + row }
}

pub fn line_of_bases(screen: Frame) -> Int { line_of_row(screen, 4) + 1 }

// The text and style of `width` cells, from this column and row, which have to be of one style.
pub fn read_cells(screen: Frame, column: Int, row: Int, width: Int) -> (Text, Style) {
  cells = screen.runs()[row].flat_map(run => run.text.char_list().map(char => (char, run.style)))
  chosen = cells[column..column + width]
  expect chosen.all(cell => cell.1 == chosen[0].1)
  (chosen.map(cell => "{cell.0}").join("").trim(), chosen[0].1)
}

// The front of a drawer, which has to be of one style.
pub fn read_face(screen: Frame, drawer: Drawer) -> (Text, Style) {
  read_cells(screen, front_column(drawer.cabinet), line_of_row(screen, drawer.row), front_width)
}

// The words that are written on a cabinet's top or base, which have to be of one style.
fn read_plate(screen: Frame, cabinet: Int, line: Int) -> Text {
  read_cells(screen, front_column(cabinet), line, front_width).0.replace("━", "").trim()
}

pub fn read_tops(screen: Frame) -> List<Text> {
  List.filled_by(5, cabinet => read_plate(screen, cabinet, line_of_row(screen, -1)))
}

pub fn read_bases(screen: Frame) -> List<Text> {
  List.filled_by(5, cabinet => read_plate(screen, cabinet, line_of_bases(screen)))
}

// A drawer or a top without color: its front, and the cabinet's side or the pointer at each end.
pub data Outline { before: Char, front: Text, after: Char }

pub fn read_outline(screen: Frame, spot: Spot) -> Outline {
  line = screen.text().lines()[line_of_row(screen, spot.1)].char_list()
  start = front_column(spot.0)
  Outline {
    before: line[start - 1],
    front: line[start..start + front_width].map(char => "{char}").join("").trim(),
    after: line[start + front_width],
  }
}

pub fn front(screen: Frame, name: Str) -> Text { read_outline(screen, spot_named(name)).front }

// The drawers and tops that bear a flag.
pub fn flagged(screen: Frame) -> List<Text> {
  var names = List<Text>()
  for cabinet in ["A", "B", "C", "D", "E"] {
    for row in ["", "1", "2", "3", "4", "5"] {
      outline = read_outline(screen, spot_named(cabinet + row))
      if "{outline.before}{outline.front}{outline.after}".contains("✗") {
        names.push(cabinet + row)
      }
    }
  }

  names
}

// The drawers that are green.
pub fn lit(screen: Frame) -> List<Text> {
  all_drawers
    .filter(drawer => read_face(screen, drawer).1.background == :numbered(28))
    .map(drawer => drawer.name())
}

// The three lines under the cabinets, in a window without rails.
pub fn story_lines(screen: Str) -> List<Text> { screen.lines()[8..11].map(line => "{line.trim()}") }

// The values in the filter's row, such as "steel any any any bought".
pub fn filter_of(screen: Frame) -> Text {
  row = screen.text().lines().first_where(line => line.contains("Filter:")) else panic("no filter")
  row.words().list()[1..].join(" ")
}

pub fn has_chalk(screen: Frame) -> Bool { screen.text().contains("Chalk in hand") }
