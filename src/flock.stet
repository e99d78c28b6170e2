// The twenty-one pips and their dog, and how each of them moves.
part fleeing

import ./cube { Cell, Course, Face, Offset, distance, face_width, neighbors, radius }
import ./pose { Compass, Pose }

pub const pip_count = 21

// How many cells away the dog scares a pip, in a straight line.
const glare_range = 2

type Pip = Int where 0 <= it < pip_count

pub type Flock { pub readonly pips: [Cell; pip_count], pub readonly dog: Course }
  // Each pip has a cell to itself.
  claim every a in 0..pip_count {
    every b in 0..pip_count { a == b or @pips[a] != @pips[b] }
  }
  claim every pip in 0..pip_count { @pips[pip] != @dog.cell }

// No pip has moved on the face that's against the felt, or off it, or onto it.
pub spec fn felt_holds(before: Flock, after: Flock, felt: Face) -> Bool {
  every pip in 0..pip_count {
    if before.pips[pip].face == felt or after.pips[pip].face == felt {
      after.pips[pip] == before.pips[pip]
    }
  }
}

fn spot(face: Face, x: Offset, y: Offset) -> Cell { Cell { face, x, y } }

// An ordinary die, with the dog next to the ace.
pub fn Flock.new() -> Flock {
  pips = [
    spot(:snow, 0, 0),
    spot(:rose, -1, -1),
    spot(:rose, 1, 1),
    spot(:sky, -1, -1),
    spot(:sky, 0, 0),
    spot(:sky, 1, 1),
    spot(:sand, -1, -1),
    spot(:sand, -1, 1),
    spot(:sand, 1, -1),
    spot(:sand, 1, 1),
    spot(:mint, -1, -1),
    spot(:mint, -1, 1),
    spot(:mint, 0, 0),
    spot(:mint, 1, -1),
    spot(:mint, 1, 1),
    spot(:plum, -1, -1),
    spot(:plum, -1, 0),
    spot(:plum, -1, 1),
    spot(:plum, 1, -1),
    spot(:plum, 1, 0),
    spot(:plum, 1, 1),
  ]
  Flock { pips, dog: Course { cell: spot(:snow, -1, -1), toward: :rose } }
}

pub fn Flock.count_on(self, face: Face) -> Size { @pips.count(cell => cell.face == face) }

pub spec fn dog_after_step(flock: Flock, turned: Course) -> Course {
  if flock.pips.has(turned.next().cell) { turned } else { turned.next() }
}

// Turns the dog that way, and takes a step unless a pip is in the way.
pub fn Flock.walk_dog(edit self, toward: Face) {
  require @dog.cell.face.borders(toward)

  claim @pips == old @pips
  claim @dog == dog_after_step(old self, Course { cell: old @dog.cell, toward })

  turned = Course { cell: @dog.cell, toward }
  ahead = turned.next()
  @dog = if @pips.has(ahead.cell) { turned } else { ahead }
}

// The cells where a pip is scared, each with the direction that leads away from the dog. The
// farthest come first, so that a pip which is there makes room for the one behind it.
pub fn Flock.glare(self) -> List<Course> {
  claim result.size == 8 and every turn in 0..8 { result[turn] == glare_at(@dog.cell, turn) }

  var glare = List<Course>()
  for line, toward in neighbors(@dog.cell.face) {
    invariant glare.size == 2 * line
    invariant every at, away in glare { away == glare_at(@dog.cell, 7 - at) }

    proof line_has_two_turns(@dog.cell, line)
    var course = Course { cell: @dog.cell, toward }
    for steps in 0..glare_range {
      invariant steps == 2 or course.next() == glare_at(@dog.cell, 7 - glare.size)

      course = course.next()
      glare.push(course)
    }
  }

  glare.reversed()
}

// Each pip in the dog's glare takes a step straight away from it, or else dodges to one side.
pub fn Flock.flee(edit self, pose: Pose) {
  claim felt_holds(old self, self, pose.bottom()) and @dog == old @dog
  claim has_fled(old self, self, pose.bottom())

  // They're found by where they began, since one can dodge around a corner into the glare again.
  starts = @pips
  for turn, away in @glare() {
    invariant felt_holds(old self, self, pose.bottom()) and @dog == old @dog
    invariant every pip in 0..pip_count {
      if turn_of(@dog.cell, starts[pip]) is some(its) and its < turn {
        obeys_glare(old self, self, pip, pose.bottom())
      } else {
        @pips[pip] == starts[pip]
      }
    }

    proof lines_never_cross(@dog.cell, turn)
    prove every pip in 0..pip_count { place_at(old self, self, pip, turn) == @pips[pip] }
    pip = starts.find(away.cell) else continue
    spec so_far = self
    @scare_pip(pip, away, pose.bottom())

    // A pip's step doesn't change what was open at its own turn, or at an earlier one.
    prove every earlier in 0..=turn {
      every cell: Cell {
        is_open_at(old self, self, cell, earlier, pose.bottom())
          == is_open_at(old self, so_far, cell, earlier, pose.bottom())
      }
    }
  }
}

fn Flock.scare_pip(edit self, pip: Pip, away: Course, felt: Face) {
  require @pips[pip] == away.cell

  claim felt_holds(old self, self, felt) and @dog == old @dog
  claim every other in 0..pip_count { other == pip or @pips[other] == (old @pips)[other] }
  claim @pips[pip] == refuge(old self, away, felt)

  for way in [away, away.turned_left(), away.turned_right()] {
    if @step_pip(pip, way.toward, felt) { break }
  }
}

// The next cell down the slope, if there's a slope here.
spec fn cell_below(cell: Cell, pose: Pose, lean: Compass?) -> Cell? {
  Course { cell, toward: try pose.downhill(cell.face, lean) }.next().cell
}

// The cell is against the felt, or has the dog, or has a pip that stays put.
spec fn holds_up(before: Flock, after: Flock, cell: Cell, felt: Face) -> Bool {
  cell.face == felt
    or cell == before.dog.cell
    or any pip in 0..pip_count { before.pips[pip] == cell and after.pips[pip] == cell }
}

// The pip has gone exactly one cell downhill if it could, and otherwise hasn't moved.
spec fn obeys_gravity(before: Flock, after: Flock, pip: Pip, pose: Pose, lean: Compass?) -> Bool {
  from = before.pips[pip]
  to = cell_below(from, pose, lean) else return after.pips[pip] == from
  after.pips[pip] == if holds_up(before, after, to, pose.bottom()) { from } else { to }
}

pub spec fn has_slid(before: Flock, after: Flock, pose: Pose, lean: Compass?) -> Bool {
  every pip in 0..pip_count { obeys_gravity(before, after, pip, pose, lean) }
}

// Each pip that's on a slope slips one cell down it, unless it's held up.
pub fn Flock.slide(edit self, pose: Pose, lean: Compass?) {
  claim felt_holds(old self, self, pose.bottom()) and @dog == old @dog
  claim has_slid(old self, self, pose, lean)

  // The lowest go first, so that a stack comes down together.
  heights = @pips.map(cell => height_on_slope(cell, pose, lean))
  for height in 0..2 * face_width {
    invariant every other in 0..pip_count {
      if heights[other] is some(its) and its < height {
        obeys_gravity(old self, self, other, pose, lean)
      } else {
        @pips[other] == (old @pips)[other]
      }
    }

    for pip in 0..pip_count {
      invariant every other in 0..pip_count {
        if heights[other] is some(its) and (its < height or (its == height and other < pip)) {
          obeys_gravity(old self, self, other, pose, lean)
        } else {
          @pips[other] == (old @pips)[other]
        }
      }

      if heights[pip] == height and pose.downhill(@pips[pip].face, lean) is some(downhill) {
        proof downhill_is_lower(@pips[pip], pose, lean)
        proof slopes_never_merge(@pips[pip], pose, lean)
        _ = @step_pip(pip, downhill, pose.bottom())
      }
    }
  }
}

// How many cells a pip could slide from here before the felt stopped it, if there's a slope here.
// A leaning top and the side that it spills onto make one slope.
fn height_on_slope(cell: Cell, pose: Pose, lean: Compass?) -> Int? {
  to_edge = radius - cell.offset(try pose.downhill(cell.face, lean))
  if cell.face == pose.top { to_edge + face_width } else { to_edge }
}

// This is why any pip in the way has already had its turn.
proof fn downhill_is_lower(cell: Cell, pose: Pose, lean: Compass?) {
  claim if cell_below(cell, pose, lean) is some(below) and below.face != pose.bottom() {
    height_on_slope(cell, pose, lean) is some(height)
      and height_on_slope(below, pose, lean) == height - 1
  }
}

// This is why two pips never compete for a cell.
proof fn slopes_never_merge(cell: Cell, pose: Pose, lean: Compass?) {
  claim if cell_below(cell, pose, lean) is some(below) and below.face != pose.bottom() {
    every other: Cell { other == cell or cell_below(other, pose, lean) != below }
  }
}

// This is the only way that a pip moves. Returns false if it's pinned or its way is blocked.
fn Flock.step_pip(edit self, pip: Pip, toward: Face, felt: Face) -> Bool {
  require @pips[pip].face.borders(toward)

  claim felt_holds(old self, self, felt) and @dog == old @dog
  claim every other in 0..pip_count { other == pip or @pips[other] == (old @pips)[other] }
  claim {
    from = (old @pips)[pip]
    @pips[pip] == if result { Course { cell: from, toward }.next().cell } else { from }
  }

  from = @pips[pip]
  to = Course { cell: from, toward }.next().cell
  if from.face == felt or to.face == felt or to == @dog.cell or @pips.has(to) { return false }
  @pips[pip] = to
  true
}
