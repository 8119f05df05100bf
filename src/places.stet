// The drawers and the cabinets' tops, and how the arrows lead from one to the next.
import ./filing { Drawer, Slot, side }

// Somewhere that can be selected, and can bear a mark.
pub type Place = top(Slot) | drawer(Drawer)

pub const all_places: List<Place> = List.filled_by(side, cabinet => Place.top(cabinet))
  + filing.all_drawers.map(drawer => Place.drawer(drawer))

// The count at the end is out of 30, and has each place once.
pub proof fn every_place_is_listed_once() {
  claim all_places.size == 30
    and every place: Place { all_places.count(each => each == place) == 1 }
}

// A mark on a top speaks for all of its cabinet's drawers.
pub fn Place.covers(self, drawer: Drawer) -> Bool {
  match self {
    :top(cabinet) => drawer.cabinet == cabinet
    :drawer(own) => drawer == own
  }
}

// The drawer itself, or the one just below a top.
pub fn Place.nearest_drawer(self) -> Drawer {
  claim self == :drawer(result) or (self == :top(result.cabinet) and result.row == 0)

  match self {
    :top(cabinet) => Drawer { cabinet, row: 0 }
    :drawer(drawer) => drawer
  }
}

pub table Direction | cabinets: i8 | rows: i8 {
  left              | -1           | 0
  right             | 1            | 0
  up                | 0            | -1
  down              | 0            | 1
}

// The next place in that direction, or none at an edge.
pub fn Place.neighbor(self, direction: Direction) -> Place? {
  cabinet = try Slot.of(@nearest_drawer().cabinet + direction.cabinets)
  match self {
    :top(_) => match direction {
      :left | :right => :top(cabinet)
      :up => none
      :down => :drawer(Drawer { cabinet, row: 0 })
    }
    :drawer(drawer) if drawer.row == 0 and direction is :up => :top(cabinet)
    :drawer(drawer) => :drawer(Drawer { cabinet, row: try Slot.of(drawer.row + direction.rows) })
  }
}
