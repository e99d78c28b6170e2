// A streak's points. Calls fill the pot, and a landing either wins it or loses it.
import ./call { Outcome }

const call_points = 10
const max_call_points = 50
const promise_points = 10

pub type Points {
  pub readonly row: Size = 0,  // How many calls have been met since the last miss.
  pub readonly pot: Size = 0,
  pub readonly score: Size = 0,
  pub readonly settled: Size = 0,  // What the latest landing won or lost.
}

pub fn Points.new() -> Points {
  claim result.row == 0 and result.pot == 0 and result.score == 0

  Points {}
}

// What the next call adds to the pot if it's met.
pub fn Points.call_worth(self) -> Size {
  claim result == ([10, 20, 30, 40].get(@row) else 50)

  min(call_points * (@row + 1), max_call_points)
}

pub fn Points.count_call(edit self, outcome: Outcome) {
  match outcome {
    :met => {
      @pot += @call_worth()
      @row += 1
    }
    :missed => @row = 0
  }
}

pub fn Points.win_pot(edit self) {
  @settled = replace(edit @pot, 0) + promise_points
  @score += @settled
}

pub fn Points.lose_pot(edit self) { @settled = replace(edit @pot, 0) }

test "calls in a row are worth more and more, up to 50, and a miss starts the row over" {
  var points = Points.new(), pots = List<Int>()
  for outcome in List.filled(6, Outcome.met) + [:missed, :met] {
    points.count_call(outcome)
    pots.push(points.pot)
  }

  expect pots == [10, 30, 60, 100, 150, 200, 200, 210] and points.score == 0
}

test "a landing empties the pot, whether it's won or lost, and the row carries on" {
  var points = Points.new()
  points.count_call(:met)
  points.win_pot()
  expect points == Points { row: 1, pot: 0, score: 20, settled: 20 }
  for _ in 0..2 { points.count_call(:met) }
  points.lose_pot()
  expect points.pot == 0 and points.score == 20 and points.settled == 50
}
