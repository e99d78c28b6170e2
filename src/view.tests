// How the screen is laid out.
import ./reading { glyphs }
import ./sitting { Sitting }

test "a screen of any size can be drawn" (columns: u8, rows: u8) {
  var sitting = Sitting.new()
  sitting.session.resize((Int(columns), Int(rows)))
  expect sitting.screen().contains("PIPS") == (columns >= 80 and rows >= 23)
}

test "the board, the bonus and the sidebar reach the screen whole and in color" {
  (size, left, top) = each(((80, 23), 0, 1), ((81, 24), 0, 1), ((120, 41), 20, 10))
  var sitting = Sitting.new()
  sitting.session.resize(size)
  sitting.play("dd", 2)
  screen = glyphs(sitting.frame())
  current = sitting.playing.round
  side = sidebar.draw(current, current.forecast(), outcomes: [], support: :ansi256)
  var die = board.draw(current, :ansi256)
  die.put_frame(29, 14, bonus.draw(sitting.playing.call, sitting.playing.points))
  for (column, part) in [(left, die), (left + 52, side)] {
    for row, line in glyphs(part) { expect screen[top + row][column..column + line.size] == line }
  }
}

test "the bonus hides nothing of the die" (seed: u64) {
  playing = Game.new(seed)
  screen = glyphs(draw(playing, is_unsaved: false, support: :ansi256))
  for row, line in glyphs(board.draw(playing.round, :ansi256)) {
    for column, glyph in line { expect glyph.char == ' ' or screen[row + 1][column] == glyph }
  }
}
