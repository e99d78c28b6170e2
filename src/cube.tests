fn walk(from: Course, steps: Int) -> Course {
  var course = from
  for _ in 0..steps { course = course.next() }
  course
}

test "a step over an edge keeps its place along the edge, and heads away from the old face" {
  from = Course { cell: Cell { face: :snow, x: 2, y: 1 }, toward: :rose }
  expect from.next() == Course { cell: Cell { face: :rose, x: 1, y: 2 }, toward: :plum }
}

test "a straight walk from anywhere crosses four faces, and is home in twenty steps" {
  face = each(Face.all)
  toward = neighbors(face)[each(0..4)]
  start = Course { cell: Cell { face, x: each(-2..=2), y: each(-2..=2) }, toward }
  expect walk(start, 5).cell.face == toward
  expect walk(start, 10).cell.face == face.opposite()
  expect walk(start, 15).cell.face == toward.opposite()
  expect walk(start, 20) == start
}

test "three left turns go around a corner of the die" {
  start = Course { cell: Cell { face: :snow, x: 2, y: 2 }, toward: :rose }
  expect start.next().turned_left().next().turned_left().next().turned_left() == start
}
