// How the die lies on the table, and how a roll changes that.
import ./cube { Face }

// A direction along the table.
pub type Compass = north | east | south | west

pub fn Compass.opposite(self) -> Compass {
  match self {
    :north => :south
    :east => :west
    :south => :north
    :west => :east
  }
}

// The faces that look up and east.
pub data Pose { top: Face, east: Face } where top.borders(east)

pub const upright = Pose { top: :snow, east: :rose }

// The face that's against the felt.
pub fn Pose.bottom(self) -> Face { @top.opposite() }

// The face that looks that way.
pub fn Pose.side(self, way: Compass) -> Face {
  match way {
    :east => @east
    :west => @east.opposite()
    :north => @top.left_of(@east)
    :south => @top.left_of(@east).opposite()
  }
}

// The die after a quarter turn over its bottom edge on that side.
pub fn Pose.rolled(self, way: Compass) -> Pose {
  // The leading face goes down on the felt, and the old top takes its place.
  claim result.bottom() == @side(way) and result.side(way) == @top

  east = match way {
    :east => @top
    :west => @bottom()
    :north | :south => @east
  }

  Pose { top: @side(way).opposite(), east }
}

// Which way things slide on that face. The sides slope to the felt, and the top is level unless the
// die is leaning.
pub fn Pose.downhill(self, face: Face, lean: Compass?) -> Face? {
  claim (result is none) == (face == @bottom() or (face == @top and lean is none))
  claim if face.borders(@top) { result == @bottom() }

  // A leaning top slopes toward the face that's about to meet the felt.
  claim if face == @top and lean is some(way) { result == @rolled(way).bottom() }

  if face == @bottom() { return none }
  if face == @top { @side(try lean) } else { @bottom() }
}

test "a roll to the east brings the west face to the top" {
  expect upright.rolled(:east) == Pose { top: :mint, east: :snow }
}

test "four rolls the same way make a whole turn" (pose: Pose, way: Compass) {
  expect pose.rolled(way).rolled(way).top == pose.bottom()
  expect pose.rolled(way).rolled(way).rolled(way).rolled(way) == pose
}
