// Helpers for tests that play a game on a screen with no terminal. To play the real main, see
// driving.tests.
import extra/term_ui as ui
import extra/tui { Frame }
import ./cube { Face }
import ./game { Game }
import ./metronome { Metronome }
import ./palette { Colors, Supported }
import ./reading { has_phrases }
import ./tally { HeadStart }
import ./unfolding { panel }
import ./view

pub data Sitting {
  playing: Game,
  session: ui.Session = ui.Session.new((80, 24)),
  metronome: Metronome = Metronome.new(),
  is_unsaved: Bool = false,
}

// A new game that has drawn its opening screen.
pub fn Sitting.new(seed: u64 = 1, head_start: HeadStart = 0) -> Sitting {
  var sitting = Sitting { playing: Game.new(seed, head_start: head_start) }
  _ = sitting.frame()
  sitting
}

// Runs the view, which handles any keys and timers that are due, and returns what it drew.
pub fn Sitting.frame(edit self) -> Frame {
  colors = Supported { level: :ansi256 }
  @session.render((edit provider) => with ui.View = edit provider, Colors = colors {
    view.show(edit @playing, edit @metronome, @is_unsaved)
  })
}

pub fn Sitting.screen(edit self) -> Text { @frame().text() }

pub fn Sitting.expect_shown(edit self, phrases: [Text]) {
  screen = @screen()
  expect has_phrases(screen, phrases)
}

// The row and column of each pip that the screen shows on a face, from 1 at its top left.
pub fn Sitting.pips_shown(edit self, face: Face) -> List<(Int, Int)> {
  board_lines = @screen().lines()[1..].map(line => line.char_list())
  middle = panel(@playing.round.throw.landing(), face).middle
  var shown = List<(Int, Int)>()
  for row in 1..=5 {
    for column in 1..=5 {
      at = middle.moved(:down, row - 3).moved(:right, column - 3)
      if board_lines[at.row][2 * at.column] is '●' | '○' { shown.push((row, column)) }
    }
  }

  shown
}

pub fn Sitting.press(edit self, keys: Str) {
  @session.send_keys(keys)
  _ = @frame()
}

// Types the keys and then this many presses of Enter in one go, so that only Enter moves the clock.
pub fn Sitting.play(edit self, keys: Str, seconds: Size) { @press(keys + "\r".repeat(seconds)) }

// Types these keys before the first beat, hurries to a right landing and goes on to the next throw.
pub fn Sitting.win_with(edit self, keys: Str) {
  @play(keys, 24)
  @expect_shown(["Good dog!"])
  @press(" ")
}

// Runs the view after each quarter of a second, even if it set no timer. So this can show that a
// game which should stand still does, however often it's drawn.
pub fn Sitting.wait_beats(edit self, beats: Int) {
  for _ in 0..beats {
    @session.advance(250ms)
    _ = @frame()
  }
}

// Runs the view only when one of its timers is due, as the event loop does. So this can show that
// the view sets the right timers.
pub fn Sitting.wait_on_timers(edit self, time: Duration) {
  var left = time
  while @session.next_timeout() is some(timeout) and timeout <= left {
    @session.advance(timeout)
    left -= timeout
    _ = @frame()
  }

  @session.advance(left)
}
