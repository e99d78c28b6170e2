// What it means for the pips to flee. This says where every pip ends, and shares nothing with the
// code that moves them but the cube's geometry.
part of flock

// The glare has four lines of two cells, and each of those cells has a turn.
type Turn = Int where 0 <= it < 8

spec fn first_line(face: Face) -> Face {
  match face {
    :snow | :mint => :sand
    :plum | :sky => :mint
    :rose | :sand => :plum
  }
}

// The lines go clockwise.
spec fn line_at(dog: Cell, turn: Turn) -> Course {
  first = first_line(dog.face)
  last = dog.face.left_of(first)
  Course { cell: dog, toward: [first, last.opposite(), first.opposite(), last][turn / 2] }
}

// The cell that has this turn, and the way from there that leads away from the dog. In each line,
// the farther cell comes first.
spec fn glare_at(dog: Cell, turn: Turn) -> Course {
  opaque

  near = line_at(dog, turn).next()
  if turn % 2 == 0 { near.next() } else { near }
}

// The turn of a pip that's on this cell, if it's in the glare.
spec fn turn_of(dog: Cell, cell: Cell) -> Turn? {
  opaque

  for turn in 0..8 {
    if glare_at(dog, turn).cell == cell { return turn }
  }

  none
}

// Where the pip is when that turn comes.
spec fn place_at(before: Flock, after: Flock, pip: Pip, turn: Int) -> Cell {
  has_run = turn_of(before.dog.cell, before.pips[pip]) is some(its) and its < turn
  if has_run { after.pips[pip] } else { before.pips[pip] }
}

spec fn is_open_at(before: Flock, after: Flock, cell: Cell, turn: Turn, felt: Face) -> Bool {
  cell.face != felt
    and cell != before.dog.cell
    and every pip in 0..pip_count { place_at(before, after, pip, turn) != cell }
}

// A pip in the glare has taken one step: straight away if that cell was open at its turn, or else
// left, or else right. A pip that's boxed in, pinned or out of the glare hasn't moved.
spec fn obeys_glare(before: Flock, after: Flock, pip: Pip, felt: Face) -> Bool {
  (from, to) = (before.pips[pip], after.pips[pip])
  turn = turn_of(before.dog.cell, from) else return to == from
  if from.face == felt { return to == from }

  (ahead, left, right) = exits(glare_at(before.dog.cell, turn))
  if is_open_at(before, after, ahead, turn, felt) { return to == ahead }
  if is_open_at(before, after, left, turn, felt) { return to == left }
  if is_open_at(before, after, right, turn, felt) { to == right } else { to == from }
}

pub spec fn has_fled(before: Flock, after: Flock, felt: Face) -> Bool {
  every pip in 0..pip_count { obeys_glare(before, after, pip, felt) }
}

// The cells ahead, to the left and to the right.
spec fn exits(away: Course) -> (Cell, Cell, Cell) {
  opaque

  left = away.cell.face.left_of(away.toward)
  (
    away.next().cell,
    Course { ..away, toward: left }.next().cell,
    Course { ..away, toward: left.opposite() }.next().cell,
  )
}

// Even around a corner of the die, fleeing never brings a pip nearer to the dog.
pub proof fn no_pip_runs_at_the_dog(before: Flock, after: Flock, pip: Pip, felt: Face) {
  require obeys_glare(before, after, pip, felt)

  claim distance(after.pips[pip], before.dog.cell) >= distance(before.pips[pip], before.dog.cell)

  if turn_of(before.dog.cell, before.pips[pip]) is some(turn) {
    lines_never_cross(before.dog.cell, turn)
    exits_lead_away(before.dog.cell, turn)
  }
}

proof fn exits_lead_away(dog: Cell, turn: Turn) {
  claim {
    away = glare_at(dog, turn)
    (ahead, left, right) = exits(away)
    every exit in [ahead, left, right] { distance(exit, dog) >= distance(away.cell, dog) }
  }

  away = glare_at(dog, turn)
  left = away.cell.face.left_of(away.toward)
  cube.a_short_walk_leaves_its_start_behind(line_at(dog, turn), away)
  cube.a_step_away_comes_no_nearer(away, dog)
  cube.a_step_away_comes_no_nearer(Course { ..away, toward: left }, dog)
  cube.a_step_away_comes_no_nearer(Course { ..away, toward: left.opposite() }, dog)
}

// The same choice for one pip, in the flock as it stands when its turn comes.
spec fn refuge(now: Flock, away: Course, felt: Face) -> Cell {
  if away.cell.face == felt { return away.cell }

  (ahead, left, right) = exits(away)
  if is_open(now, ahead, felt) { return ahead }
  if is_open(now, left, felt) { return left }
  if is_open(now, right, felt) { right } else { away.cell }
}

spec fn is_open(now: Flock, cell: Cell, felt: Face) -> Bool {
  cell.face != felt and cell != now.dog.cell and not now.pips.has(cell)
}

// This is why no pip has two turns.
proof fn lines_never_cross(dog: Cell, turn: Turn) {
  claim every cell: Cell {
    (turn_of(dog, cell) == turn) == (glare_at(dog, turn).cell == cell)
  }

  prove every other in 0..turn { glare_at(dog, other).cell != glare_at(dog, turn).cell }
}

// A face's neighbors go counterclockwise, so their lines come in the opposite order to the turns.
proof fn line_has_two_turns(dog: Cell, line: Int) {
  require 0 <= line < 4

  claim {
    near = Course { cell: dog, toward: neighbors(dog.face)[line] }.next()
    glare_at(dog, 7 - 2 * line) == near and glare_at(dog, 6 - 2 * line) == near.next()
  }
}
