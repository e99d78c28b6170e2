import ./flock { Flock }
import ./game { HeadStart }
import ./reading { glyphs }
import ./sitting { Sitting }

test "a screen of any size can be drawn" (columns: u8, rows: u8) {
  var sitting = Sitting.new()
  sitting.session.resize((Int(columns), Int(rows)))
  expect sitting.screen().contains("PIPS") == (columns >= 80 and rows >= 23)
}

test "the board, the bonus and the sidebar reach the screen whole and in color" {
  (size, left, top) = each(((80, 23), 0, 1), ((81, 24), 0, 1), ((120, 41), 20, 10))
  var sitting = Sitting.new()
  sitting.session.resize(size)
  sitting.play("dd", 2)
  screen = glyphs(sitting.frame())
  current = sitting.playing.round
  side = sidebar.draw(current, current.forecast(), outcomes: [], support: :ansi256)
  var die = board.draw(current, :ansi256)
  die.put_frame(29, 14, bonus.draw(sitting.playing.call, sitting.playing.points))
  for (column, part) in [(left, die), (left + 52, side)] {
    for row, line in glyphs(part) { expect screen[top + row][column..column + line.size] == line }
  }
}

test "the bonus hides nothing of the die" (seed: u64) {
  playing = Game.new(seed)
  screen = glyphs(draw(playing, is_unsaved: false, support: :ansi256))
  for row, line in glyphs(board.draw(playing.round, :ansi256)) {
    for column, glyph in line { expect glyph.char == ' ' or screen[row + 1][column] == glyph }
  }
}

test "the README's first win works" {
  var sitting = Sitting.new(5)
  for key in ["\x1b[C", "\x1b[A", "\x1b[A"] {
    sitting.press(key)
    sitting.wait_beats(2)
  }

  sitting.wait_beats(90)
  sitting.expect_shown(["4 on top, as promised."])
}

test "the README's first call works, at anything near its pace" {
  pace = each(250ms, 400ms, 500ms, 600ms, 750ms)
  var sitting = Sitting.new(5)
  for key in "sswwwwddddss".chars {
    sitting.press("{key}")
    sitting.wait_on_timers(pace)
  }

  sitting.expect_shown(["At the roll: 2 ✓"])
  sitting.wait_on_timers(10s)
  sitting.expect_shown(["Pot 10"])
}

test "a head start of 15 gives the fastest throw and no points, and so does the next die" {
  var sitting = Sitting.new(5, head_start: 15)
  for _ in 0..2 {
    sitting.wait_beats(8)
    sitting.expect_shown(["Streak 15", "Best 15", "Score 0", "High 0", "Pot 0", "Move to start."])
    sitting.expect_shown(["Rolls in 3s", "Lands in 15s"])
    sitting.expect_shown(["Call: 2 on snow", "At the roll: 1", "Optional bonus: +10"])
    dealt = sitting.playing.round
    expect dealt.flock == Flock.new() and dealt.throw.rolls.size == 4

    sitting.play(" ", 15)
    sitting.expect_shown(["The streak ends at 15."])
    sitting.press(" ")
  }
}

test "the first throw has the time of the streak that it starts at" {
  (streaks, roll, landing) =
    each(([1, 2], 8, 24), ([3, 5], 7, 21), ([6, 9], 5, 20), ([10, 14], 4, 20))
  var sitting = Sitting.new(5, HeadStart(streaks[each(0..2)]))
  sitting.expect_shown(["Rolls in {roll}s", "Lands in {landing}s"])
}

test "a streak climbs from its head start, and a new die goes back to that" {
  var sitting = Sitting.new(7, head_start: 2)
  sitting.play("dwdw", 24)
  expect sitting.playing.outcomes == [:missed, :missed]
  sitting.expect_shown(["Streak 3", "Best 3", "Score 10", "High 10"])
  sitting.press(" ")
  sitting.expect_shown(["Lands in 21s"])
  sitting.play(" ", 21)
  sitting.expect_shown(["The streak ends at 3."])
  sitting.press(" ")
  sitting.expect_shown(["Streak 2", "Best 3", "Score 0", "High 10", "Lands in 24s"])
}
