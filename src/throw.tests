import ./pose { upright }

fn after_beats(count: Int) -> Throw {
  var throw = Throw.new(upright, [:east, :north], 10)
  for _ in 0..count { throw.beat() }
  throw
}

test "the die rolls after each rest, and lands after one more" {
  expect [9, 10, 19, 20, 30].map(beats => after_beats(beats).pose.top)
    == [:snow, :mint, :mint, :sand, :sand]
  expect not after_beats(29).has_landed() and after_beats(30).has_landed()
  expect after_beats(13).beats_done() == 13 and after_beats(13).total_beats() == 30
}

test "the landing is known from the start" {
  expect after_beats(0).landing() == after_beats(30).pose
}

test "the die leans into each roll, and not into the landing" {
  expect after_beats(1).lean() is none
  expect after_beats(2).lean() == :east
  expect after_beats(10).lean() is none
  expect after_beats(19).lean() == :north
  expect after_beats(29).lean() is none
}
