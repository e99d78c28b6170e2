import ./cube { neighbors }
import ./pose { Pose, upright }

// An ordinary die that rolls east after this many beats.
fn ordinary_round(pose: Pose, rest_beats: Size) -> Round {
  Round { flock: Flock.new(), throw: Throw.new(pose, [:east], rest_beats), promise: 1 }
}

test "a call is one more than 2 or less, and otherwise one less" {
  (face, at_roll, wanted) = each((Face.snow, 1, 2), (:rose, 2, 3), (:sky, 3, 2), (:plum, 6, 5))

  // The die rolls before anything has slid.
  hasty = ordinary_round(Pose { top: face, east: neighbors(face)[0] }, rest_beats: 1)
  expect make(hasty) == Call { face, wanted, at_roll }
}

test "a call allows for the pips that spill in the stop's last beat" {
  pose = Pose { top: :plum, east: :sky }
  expect make(ordinary_round(pose, rest_beats: 7)) == Call { face: :plum, wanted: 5, at_roll: 6 }
  expect make(ordinary_round(pose, rest_beats: 8)) == Call { face: :plum, wanted: 2, at_roll: 3 }
}

test "the last stop has no call" {
  var current = ordinary_round(upright, rest_beats: 1)
  current.throw.beat()
  expect make(current) is none
}

test "only the exact number meets a call" {
  (wanted, outcome) = each((2, Outcome.missed), (3, :met), (4, :missed))
  expect Call { face: :sky, wanted, at_roll: 3 }.judge(Flock.new()) == outcome
}
