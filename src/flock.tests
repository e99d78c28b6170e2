import random
import ./pose { upright }
import ./round
import ./sitting { Sitting }
import ./throw { Throw }

// A flock whose first pips are at `cells`. The rest are out of the way, against the felt.
fn flock_with(dog: Cell, cells: [Cell], felt: Face = :plum) -> Flock {
  var pips = [dog; pip_count]
  for pip in 0..pip_count {
    pips[pip] = cells.get(pip) else spot(felt, pip % 5 - 2, pip / 5 - 2)
  }

  if pips.has(dog) or Set.of(pips).size < pip_count { panic("two of this flock share a cell") }
  Flock { pips, dog: Course { cell: dog, toward: neighbors(dog.face)[0] } }
}

fn after_fleeing(dog: Cell, cells: [Cell]) -> List<Cell> {
  var flock = flock_with(dog, cells)
  flock.flee(upright)
  flock.pips[..cells.size]
}

test "the pips start as on an ordinary die" {
  flock = Flock.new()
  expect Face.all.map(face => flock.count_on(face)).sorted() == [1, 2, 3, 4, 5, 6]
  expect Face.all.all(face => flock.count_on(face) + flock.count_on(face.opposite()) == 7)
}

test "the dog stops at a pip, and turns as it crosses an edge" {
  var flock = flock_with(spot(:snow, 2, 0), [spot(:snow, 1, 0)])
  flock.walk_dog(:mint)
  expect flock.dog == Course { cell: spot(:snow, 2, 0), toward: :mint }
  flock.walk_dog(:rose)
  expect flock.dog == Course { cell: spot(:rose, 0, 2), toward: :plum }
}

test "a pip flees only if the dog is within two cells in a straight line" {
  dog = spot(:snow, -2, 0)
  expect after_fleeing(dog, [spot(:snow, -1, 0)]) == [spot(:snow, 0, 0)]
  expect after_fleeing(dog, [spot(:snow, 0, 0)]) == [spot(:snow, 1, 0)]
  expect after_fleeing(dog, [spot(:snow, -2, -1)]) == [spot(:snow, -2, -2)]
  expect after_fleeing(dog, [spot(:snow, 1, 0)]) == [spot(:snow, 1, 0)]
  expect after_fleeing(dog, [spot(:snow, -1, 1)]) == [spot(:snow, -1, 1)]
}

test "two pips in a row run together" {
  expect after_fleeing(spot(:snow, -2, 0), [spot(:snow, -1, 0), spot(:snow, 0, 0)])
    == [spot(:snow, 0, 0), spot(:snow, 1, 0)]
}

test "a pip flees over an edge, and the glare follows it" {
  expect after_fleeing(spot(:snow, 1, 1), [spot(:snow, 2, 1)]) == [spot(:rose, 1, 2)]
  expect after_fleeing(spot(:snow, 1, 1), [spot(:rose, 1, 2)]) == [spot(:rose, 1, 1)]
}

test "a blocked pip dodges left, or else right, or else stays" {
  dog = spot(:snow, -2, 0)
  crowd = [spot(:snow, 0, 0), spot(:snow, 1, 0), spot(:snow, 0, 1), spot(:snow, 0, -1)]
  expect after_fleeing(dog, crowd[..2])[0] == spot(:snow, 0, 1)
  expect after_fleeing(dog, crowd[..3])[0] == spot(:snow, 0, -1)
  expect after_fleeing(dog, crowd) == crowd
}

// A pip that's two cells from the dog, and three more that leave it nowhere to run.
fn dead_end(near: Course) -> List<Cell> {
  far = near.next()
  [far, far.next(), far.turned_left().next(), far.turned_right().next()].map(way => way.cell)
}

test "if pips in two lines would dodge into one cell, the earlier line gets it" {
  (face, order) = each(
    (Face.snow, [Face.sand, :mint, :sky, :rose]),
    (Face.plum, [Face.mint, :sand, :rose, :sky]),
    (Face.rose, [Face.plum, :sand, :snow, :sky]),
    (Face.mint, [Face.sand, :plum, :sky, :snow]),
    (Face.sky, [Face.mint, :plum, :rose, :snow]),
    (Face.sand, [Face.plum, :mint, :snow, :rose]),
  )
  (left_line, right_line) = each((0, 1), (1, 2), (2, 3), (3, 0))
  dog = spot(face, 0, 0)
  left = Course { cell: dog, toward: order[left_line] }.next()
  right = Course { cell: dog, toward: order[right_line] }.next()
  between = left.turned_right().next().cell
  outer_sides = [left.turned_left(), right.turned_right()].map(way => way.next().cell)
  blockers = dead_end(left) + dead_end(right) + outer_sides

  var flock = flock_with(dog, [left.cell, right.cell] + blockers, felt: face.opposite())
  flock.flee(Pose { top: face, east: order[0] })
  expect flock.pips[..2]
    == if left_line < right_line { [between, right.cell] } else { [left.cell, between] }
}

test "a pip that dodges around a corner into the glare doesn't run again" {
  near = Course { cell: spot(:sky, 2, 2), toward: :plum }
  blockers = dead_end(near) + [near.turned_left().next().cell]
  after = after_fleeing(spot(:snow, 2, 2), [near.cell] + blockers)
  expect after[0] == spot(:rose, 2, 2) and not after.has(spot(:rose, 2, 1))
}

test "a pip that's driven at the felt runs along the rim" {
  expect after_fleeing(spot(:rose, 0, -1), [spot(:rose, 0, -2)]) == [spot(:rose, 1, -2)]
}

test "a pinned pip ignores the dog until its face is lifted" {
  var flock = flock_with(spot(:plum, 2, 2), [spot(:plum, 1, 2)])
  flock.flee(upright)
  expect flock.pips[0] == spot(:plum, 1, 2)
  flock.flee(upright.rolled(:north))
  expect flock.pips[0] == spot(:plum, 0, 2)
}

fn after_sliding(lean: Compass?, cells: [Cell]) -> List<Cell> {
  var flock = flock_with(spot(:mint, 0, 0), cells)
  flock.slide(upright, lean)
  flock.pips[..cells.size]
}

test "a stack slides down a side together, and comes to rest on the rim" {
  expect after_sliding(none, [spot(:rose, 0, 2), spot(:rose, 0, 1)])
    == [spot(:rose, 0, 1), spot(:rose, 0, 0)]
  resting = [spot(:rose, 0, -1), spot(:rose, 0, -2)]
  expect after_sliding(none, resting) == resting
}

test "a pip doesn't slide through the dog" {
  expect after_sliding(none, [spot(:mint, 1, 0)]) == [spot(:mint, 1, 0)]
}

test "the top is level until the die leans, and then it spills over the leading edge" {
  cells = [spot(:snow, 0, 0), spot(:snow, 2, 1)]
  expect after_sliding(none, cells) == cells
  expect after_sliding(:east, cells) == [spot(:snow, 1, 0), spot(:rose, 1, 2)]
}

test "a line slides over the leading edge together" {
  line = [spot(:snow, 1, 0), spot(:snow, 2, 0), spot(:rose, 0, 2), spot(:rose, 0, 1)]
  expect after_sliding(:east, line)
    == [spot(:snow, 2, 0), spot(:rose, 0, 2), spot(:rose, 0, 1), spot(:rose, 0, 0)]
}

test "a pip at the leading edge is held up only by a stack that fills the side" {
  stack = List.filled_by(5, at => spot(:rose, 0, at - 2))
  full = stack + [spot(:snow, 2, 0)]
  expect after_sliding(:east, full) == full
  expect after_sliding(:east, stack[..4] + [spot(:snow, 2, 0)]) == stack
}

test "a pip on a level top doesn't follow one that's over the edge" {
  expect after_sliding(none, [spot(:snow, 2, 0), spot(:rose, 0, 2)])
    == [spot(:snow, 2, 0), spot(:rose, 0, 1)]
}

test "a pair that spills before the first of three rolls lands on top" {
  var flock = flock_with(spot(:sky, 0, 0), [spot(:snow, 2, 0), spot(:snow, 1, 0)])
  var throw = Throw.new(upright, [:east, :east, :east], 20)
  while throw.rolls_done == 0 { round.beat(edit flock, edit throw) }
  expect flock.pips[..2] == [spot(:rose, 0, 1), spot(:rose, 0, 2)]
  while not throw.has_landed() { round.beat(edit flock, edit throw) }
  expect flock.count_on(throw.pose.top) == 2
}

// Wins the first throw with these keys, and keeps still until the second has rolled once.
fn Sitting.win_and_watch_a_roll(edit self, keys: Str) {
  @win_with(keys)
  @press(" ")
  @wait_beats(32)
  expect @playing.round.throw.rolls_done == 1 and @playing.round.throw.beats_rested == 0
}

test "both of a pair spill from sand onto mint" {
  var sitting = Sitting.new(8)
  sitting.win_and_watch_a_roll("waas")
  expect sitting.pips_shown(:sand) == [(4, 2), (5, 2)]
  expect sitting.pips_shown(:mint) == [(4, 5), (5, 1), (5, 2), (5, 3), (5, 4), (5, 5)]
}

test "the last of a line spills from rose onto sand" {
  var sitting = Sitting.new(1)
  sitting.win_and_watch_a_roll("sswd")
  expect sitting.pips_shown(:rose) == [(5, 2)]
  expect sitting.pips_shown(:sand) == [(1, 1), (2, 1), (4, 1), (5, 1)]
}

// All of the pips and the dog, crowded around one corner of the die.
fn crowd(seed: u32) -> Flock {
  var cells = List<Cell>(), rng = random.new(seed)
  for face in [Face.snow, :rose, :sky] {
    for at in 0..16 { cells.push(spot(face, at % 4 - 1, at / 4 - 1)) }
  }

  rng.shuffle(edit cells)
  flock_with(cells[pip_count], cells[..pip_count])
}

test "in a crowd, only scared pips move, by one step that isn't toward the dog" (
  seed: u32,
  pose: Pose,
) {
  before = crowd(seed)
  var after = copy before
  after.flee(pose)
  for pip, cell in before.pips {
    if after.pips[pip] == cell { continue }
    expect before.glare().any(
      away => away.cell == cell
        and [away, away.turned_left(), away.turned_right()].any(
          way => way.next().cell == after.pips[pip]
        )
    )
  }
}

test "in a crowd, a pip on a slope drops one cell unless something holds it up" (
  seed: u32,
  pose: Pose,
  lean: Compass?,
) {
  before = crowd(seed)
  var after = copy before
  after.slide(pose, lean)
  for pip, cell in before.pips {
    if cell.face == pose.bottom() or (cell.face == pose.top and lean is none) {
      expect after.pips[pip] == cell
      continue
    }

    toward = if cell.face == pose.top and lean is some(way) {
      pose.side(way)
    } else {
      pose.bottom()
    }

    below = Course { cell, toward }.next().cell
    is_held = below.face == pose.bottom()
      or below == before.dog.cell
      or (before.pips.find(below) is some(under) and after.pips[under] == below)
    expect after.pips[pip] == if is_held { cell } else { below }
  }
}
