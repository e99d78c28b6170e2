import ./cube { neighbors }
import ./sheepdog
import ./sitting { Sitting }

fn land(edit game: Game) {
  while game.phase is :rolling { game.beat() }
}

test "nothing moves until the player starts, or while the game is paused" {
  var game = Game.new(1)
  dealt = game.round
  game.beat()
  expect game.round == dealt
  game.walk_dog(:mint)
  game.beat()
  game.toggle_pause()
  game.beat()
  expect game.round.throw.beats_done() == 1
}

test "a streak lasts until a landing is wrong, and the best one is remembered" {
  var game = Game.new(1)
  for _ in 0..2 {
    sheepdog.play_round(edit game)
    game.next_round()
  }

  game.toggle_pause()
  land(edit game)
  expect game.phase is :broken and game.tally.streak == 2

  landed = game.round
  for toward in neighbors(landed.flock.dog.cell.face) { game.walk_dog(toward) }
  game.toggle_pause()
  game.beat()
  expect game.phase is :broken and game.round == landed

  game.restart()
  expect game.tally.streak == 0 and game.tally.best == 2 and game.round.flock == Flock.new()
}

test "a dog that takes one step a beat can keep a streak through every difficulty" {
  var game = Game.new(u64(each(1..=3)))
  for _ in 0..18 {
    sheepdog.play_round(edit game)
    expect game.phase is :kept
    game.next_round()
  }

  expect game.tally.streak == 18
}

test "a dog that keeps still misses a call at each roll, and the throw goes on" {
  var game = Game.new(u64(each(1..=3)))
  sheepdog.play_round(edit game)
  game.next_round()
  game.toggle_pause()
  for stop in 0..2 {
    made = game.call
    expect made?.face == game.round.throw.preview(stop).top
    for _ in 0..32 {
      expect game.call == made and game.outcomes.size == stop
      game.beat()
    }
  }

  expect game.outcomes == [:missed, :missed] and game.call is none and game.phase is :rolling
}

test "a new die starts with no points and no row, and the highest score is remembered" {
  var game = Game.new(u64(each(1..=3)))
  for _ in 0..5 {
    sheepdog.play_round(edit game)
    game.next_round()
  }

  score = game.tally.points.score
  game.toggle_pause()
  land(edit game)
  expect score >= 50 and game.tally.points.score == score
  game.restart()
  expect game.tally.points == Points.new() and game.tally.record.high == score
}

test "the record counts the promises that one die kept, whatever its head start" {
  head_start = HeadStart(each(0, 1, 2, 15))
  earlier = each(0, 2, 20)
  var game = Game.new(1, Record { most_kept: earlier, high: 0 }, head_start)
  expect game.tally.record == Record { most_kept: earlier, high: 0 }
  for (wins, most_wins) in [(0, 0), (1, 1), (3, 3), (2, 3)] {
    for _ in 0..wins {
      sheepdog.play_round(edit game)
      game.next_round()
    }

    game.toggle_pause()
    land(edit game)
    game.restart()
    expect game.tally.streak == head_start and game.tally.points == Points.new()
    expect game.tally.best == max(earlier, head_start + most_wins)
    expect game.tally.record
      == Record { most_kept: max(earlier, most_wins), high: game.tally.record.high }
  }
}

// This is here since only these tests can give a game a long streak without playing it.
test "a streak of 999, a score of six digits and their verdict fit the smallest screen" {
  var game = Game.new(1, Record { most_kept: 999, high: 999_999 })
  for _ in 0..99_000 {
    for outcome in [Outcome.met, :missed] { game.tally.count_call(outcome) }
  }

  for _ in 0..999 { game.tally.keep_promise() }
  game.toggle_pause()
  land(edit game)

  var sitting = Sitting { playing: game, is_unsaved: true }
  sitting.session.resize((80, 23))
  sitting.expect_shown([
    "Score 999990",
    "High 999999",
    "Streak 999",
    "Best 999",
    "Record not saved",
    "0 points lost.",
    "The streak ends at 999. Press space for a new die.",
  ])
}
