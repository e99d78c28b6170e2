// The die unfolded into a cross on a grid, with the top of some pose in the middle:
//
//            north
//      west   top   east   bottom
//            south
//
// A gutter one square wide runs around each face.
import ./cube { Cell, Course, Face, radius }
import ./pose { Pose }

// From the middle of one face to the middle of the next.
const pitch = 2 * radius + 2

pub const grid_columns = 4 * pitch + 1
pub const grid_rows = 3 * pitch + 1

// A direction on the screen.
pub table Arrow | across: Int | downward: Int | symbol: Str {
  up            | 0           | -1            | "↑"
  right         | 1           | 0             | "→"
  down          | 0           | 1             | "↓"
  left          | -1          | 0             | "←"
}

pub data Square { column: Int, row: Int }

pub fn Square.moved(self, arrow: Arrow, steps: Int) -> Square {
  Square { column: @column + steps * arrow.across, row: @row + steps * arrow.downward }
}

// Where a face lies on the grid, and which of its directions point right and down there.
pub data Panel { middle: Square, right: Face, down: Face }

pub fn panel(pose: Pose, face: Face) -> Panel {
  (east, south) = (pose.side(:east), pose.side(:south))
  if face == pose.top { return panel_at(1, 1, east, south) }
  if face == east { return panel_at(2, 1, pose.bottom(), south) }
  if face == south { return panel_at(1, 2, east, pose.bottom()) }
  if face == pose.side(:west) { return panel_at(0, 1, pose.top, south) }
  if face == pose.side(:north) { return panel_at(1, 0, east, pose.top) }
  panel_at(3, 1, pose.side(:west), south)
}

fn panel_at(column: Int, row: Int, right: Face, down: Face) -> Panel {
  middle = Square { column: column * pitch + radius + 1, row: row * pitch + radius + 1 }
  Panel { middle, right, down }
}

pub fn Panel.toward(self, arrow: Arrow) -> Face {
  match arrow {
    :up => @down.opposite()
    :right => @right
    :down => @down
    :left => @right.opposite()
  }
}

pub fn Panel.arrow(self, toward: Face) -> Arrow {
  Arrow.all.first_where(arrow => @toward(arrow) == toward)
    else panic("that direction doesn't run along this face")
}

pub fn square(pose: Pose, cell: Cell) -> Square {
  home = panel(pose, cell.face)
  home.middle.moved(:right, cell.offset(home.right)).moved(:down, cell.offset(home.down))
}

pub proof fn each_cell_has_its_own_square(pose: Pose, a: Cell, b: Cell) {
  claim 0 <= square(pose, a).column < grid_columns and 0 <= square(pose, a).row < grid_rows
  claim if square(pose, a) == square(pose, b) { a == b }
}

pub proof fn faces_are_seen_from_outside(pose: Pose, face: Face) {
  claim face.borders(panel(pose, face).down)
  claim face.left_of(panel(pose, face).down) == panel(pose, face).right
}

// If another cell is drawn next to this one, or just across a gutter, that arrow leads to it.
pub proof fn arrows_lead_where_they_point(pose: Pose, from: Cell, to: Cell, arrow: Arrow) {
  claim {
    distance = if to.face == from.face { 1 } else { 2 }
    if square(pose, to) == square(pose, from).moved(arrow, distance) {
      Course { cell: from, toward: panel(pose, from.face).toward(arrow) }.next().cell == to
    }
  }
}

test "the top is in the middle of the cross, and the bottom at its far end" (pose: Pose) {
  expect square(pose, Cell { face: pose.top, x: 0, y: 0 }) == Square { column: 9, row: 9 }
  expect square(pose, Cell { face: pose.bottom(), x: 0, y: 0 }) == Square { column: 21, row: 9 }
}
