// The surface of the die: its faces, their cells, and how to walk from one cell to the next.
//
// A direction is named by the face that it leads toward, so it means the same on every face that it
// runs along, however the die lies and however it's unfolded.
part solid

// How many steps it is from the middle of a face to its rim.
pub const radius = 2

pub const face_width = 2 * radius + 1

// Each face is named for its tint.
pub type Face = snow | plum | rose | mint | sky | sand

pub fn Face.opposite(self) -> Face {
  match self {
    :snow => :plum
    :plum => :snow
    :rose => :mint
    :mint => :rose
    :sky => :sand
    :sand => :sky
  }
}

pub fn Face.borders(self, other: Face) -> Bool { other != self and other != @opposite() }

// The four neighbors of a face, counterclockwise as seen from outside the die.
pub table neighbors(face: Face) -> [Face; 4] {
  :snow => [:rose, :sky, :mint, :sand]
  :plum => [:sky, :rose, :sand, :mint]
  :rose => [:sky, :snow, :sand, :plum]
  :mint => [:snow, :sky, :plum, :sand]
  :sky  => [:snow, :rose, :plum, :mint]
  :sand => [:rose, :snow, :mint, :plum]
}

// The direction to the left of someone who stands on this face and looks toward `ahead`.
pub fn Face.left_of(self, ahead: Face) -> Face {
  require @borders(ahead)

  claim @borders(result) and ahead.borders(result)

  [first, second, third, fourth] = neighbors(self)
  if ahead == first { return second }
  if ahead == second { return third }
  if ahead == third { fourth } else { first }
}

pub type Offset = Int where -radius <= it <= radius

// `x` and `y` count from the middle of the face toward its first and second neighbors.
pub data Cell { face: Face, x: Offset, y: Offset }

// How far the cell is from the middle of its face in that direction.
pub fn Cell.offset(self, toward: Face) -> Offset {
  require @face.borders(toward)

  [first, second, third, _] = neighbors(@face)
  if toward == first { return @x }
  if toward == second { return @y }
  if toward == third { -@x } else { -@y }
}

fn Cell.with_offset(self, toward: Face, offset: Offset) -> Cell {
  require @face.borders(toward)

  [first, second, third, _] = neighbors(@face)
  if toward == first { return Cell { ..self, x: offset } }
  if toward == second { return Cell { ..self, y: offset } }
  if toward == third { Cell { ..self, x: -offset } } else { Cell { ..self, y: -offset } }
}

// A cell, and a direction along its face.
pub data Course { cell: Cell, toward: Face } where cell.face.borders(toward)

// One step on. Past an edge, straight ahead means away from the face that was left.
pub fn Course.next(self) -> Course {
  offset = @cell.offset(@toward)
  if offset < radius {
    return Course { ..self, cell: @cell.with_offset(@toward, offset + 1) }
  }

  along_edge = @cell.face.left_of(@toward)
  rim = Cell { face: @toward, x: 0, y: 0 }.with_offset(@cell.face, radius)
  Course {
    cell: rim.with_offset(along_edge, @cell.offset(along_edge)),
    toward: @cell.face.opposite(),
  }
}

pub fn Course.turned_left(self) -> Course { Course { ..self, toward: @cell.face.left_of(@toward) } }

pub fn Course.turned_back(self) -> Course { Course { ..self, toward: @toward.opposite() } }

pub fn Course.turned_right(self) -> Course { @turned_left().turned_back() }
