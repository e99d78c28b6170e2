// How the screen is laid out.
import server/scenarios { start_command, wait }
import ./driving { dog_offset, expect_shown, screen_of }
import ./main
import ./palette { Colors, Supported }
import ./reading { glyphs }
import ./sitting { Sitting }

with Colors = Supported { level: :ansi256 }

test "a screen of any size can be drawn" (columns: u8, rows: u8) {
  var sitting = Sitting.new()
  sitting.session.resize((Int(columns), Int(rows)))
  expect sitting.screen().contains("PIPS") == (columns >= 80 and rows >= 23)
}

test "a terminal that's narrowed asks for room at once, and the game is back when it's widened"
    with scenarios {
  scenarios.run(main.main, autostart: false, () => {
    pips = start_command("--seed 5", has_terminal: true)
    pips.resize(80, 23)
    expect_shown(pips, ["Move to start."])
    opening = screen_of(pips)

    pips.resize(79, 23)
    wait(10ms)
    expect screen_of(pips).trim() == "Make the terminal at least 80 by 23, or press q to quit."
    pips.type_text("w")
    wait(10ms)

    pips.resize(80, 23)
    wait(10ms)
    expect screen_of(pips) == opening and dog_offset(pips) == (0, 0)
    pips.type_text("w")
    wait(10ms)
    expect dog_offset(pips) == (0, -1)
  })
}

test "the board, the bonus and the sidebar reach the screen whole and in color" {
  (size, left, top) = each(((80, 23), 0, 1), ((81, 24), 0, 1), ((120, 41), 20, 10))
  var sitting = Sitting.new()
  sitting.session.resize(size)
  sitting.play("dd", 2)
  screen = glyphs(sitting.frame())
  current = sitting.playing.round
  side = sidebar.draw(current, current.forecast(), outcomes: [])
  var die = board.draw(current)
  die.put_frame(29, 14, bonus.draw(sitting.playing.call, sitting.playing.tally.points))
  for (column, part) in [(left, die), (left + 52, side)] {
    for row, line in glyphs(part) { expect screen[top + row][column..column + line.size] == line }
  }
}

test "the bonus hides nothing of the die" (seed: u64) {
  playing = Game.new(seed)
  screen = glyphs(draw(playing, is_unsaved: false))
  for row, line in glyphs(board.draw(playing.round)) {
    for column, glyph in line { expect glyph.char == ' ' or screen[row + 1][column] == glyph }
  }
}
