// What "the true neighbor" means. This puts the cells on a solid cube in space, and proves that
// walking on the surface agrees with it.
//
// The cube is centered on the origin, and a cell is two units wide.
part of cube

spec data Point { x: Int, y: Int, z: Int }

spec fn outward(face: Face) -> Point {
  match face {
    :rose => Point { x: 1, y: 0, z: 0 }
    :mint => Point { x: -1, y: 0, z: 0 }
    :sky => Point { x: 0, y: 1, z: 0 }
    :sand => Point { x: 0, y: -1, z: 0 }
    :snow => Point { x: 0, y: 0, z: 1 }
    :plum => Point { x: 0, y: 0, z: -1 }
  }
}

spec fn moved(from: Point, toward: Face, units: Int) -> Point {
  way = outward(toward)
  Point { x: from.x + units * way.x, y: from.y + units * way.y, z: from.z + units * way.z }
}

spec fn cross(a: Point, b: Point) -> Point {
  Point { x: a.y * b.z - a.z * b.y, y: a.z * b.x - a.x * b.z, z: a.x * b.y - a.y * b.x }
}

spec fn center(cell: Cell) -> Point {
  middle = moved(Point { x: 0, y: 0, z: 0 }, cell.face, 2 * radius + 1)
  moved(moved(middle, neighbors(cell.face)[0], 2 * cell.x), neighbors(cell.face)[1], 2 * cell.y)
}

// How far apart two cells are, added up over the three axes. For cells that adjoin, it's 2.
pub spec fn distance(a: Cell, b: Cell) -> Int {
  (from, to) = (center(a), center(b))
  (from.x - to.x).abs() + (from.y - to.y).abs() + (from.z - to.z).abs()
}

pub proof fn cells_are_in_different_places(a: Cell, b: Cell) {
  claim if center(a) == center(b) { a == b }
}

// The border ahead of the old cell is the very border that's behind the new one. That settles both
// the new cell and the new direction.
pub proof fn a_step_crosses_one_border(from: Course) {
  claim from.next().cell != from.cell
  claim moved(center(from.cell), from.toward, 1)
    == moved(center(from.next().cell), from.next().toward, -1)
}

pub proof fn a_step_can_be_retraced(from: Course) {
  claim from.next().turned_back().next() == from.turned_back()
}

pub proof fn no_face_is_mirrored(face: Face, ahead: Face) {
  require face.borders(ahead)

  claim outward(face.left_of(ahead)) == cross(outward(face), outward(ahead))
}

// How far the cell is from the middle of the cube in that direction.
spec fn extent(cell: Cell, toward: Face) -> Int {
  at = center(cell)
  match toward {
    :rose => at.x
    :mint => -at.x
    :sky => at.y
    :sand => -at.y
    :snow => at.z
    :plum => -at.z
  }
}

pub proof fn a_short_walk_leaves_its_start_behind(start: Course, end: Course) {
  require end == start.next() or end == start.next().next()

  claim extent(end.cell, end.toward) >= extent(start.cell, end.toward)
  claim {
    left = end.cell.face.left_of(end.toward)
    extent(end.cell, left) == extent(start.cell, left)
      and extent(end.cell, left.opposite()) == extent(start.cell, left.opposite())
  }

  a_step_crosses_one_border(start)
  a_step_crosses_one_border(start.next())
}

pub proof fn a_step_away_comes_no_nearer(from: Course, other: Cell) {
  require extent(from.cell, from.toward) >= extent(other, from.toward)

  claim distance(from.next().cell, other) >= distance(from.cell, other)

  a_step_crosses_one_border(from)
}
