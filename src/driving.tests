// Helpers for tests that play the real main on a simulated machine.
import extra/tui { Frame }
import server/scenarios { HostProcess, becomes_true, start_command }
import ./reading { has_phrases }

// What the terminal shows, in the colors that it was sent.
pub fn frame_of(pips: HostProcess) -> Frame {
  var pane = tui.Pane.new(80, 24, 0)
  _ = pane.push(pips.terminal_output().bytes)
  pane.frame(0)
}

pub fn screen_of(pips: HostProcess) -> Text { frame_of(pips).text() }

pub fn expect_shown(pips: HostProcess, phrases: [Text]) {
  expect becomes_true(5s, () => has_phrases(screen_of(pips), phrases))
}

pub fn open_game(arguments: Str) -> HostProcess {
  pips = start_command(arguments, has_terminal: true)
  expect_shown(pips, ["Move to start."])
  pips
}

// Types each run of keys, and then that many presses of Enter, all in one go.
pub fn play(pips: HostProcess, moves: [(Str, Size)]) {
  pips.type_text(moves.map(((keys, seconds)) => keys + "\r".repeat(seconds)).join(""))
}

pub fn win_once_with_seed_5(pips: HostProcess) {
  play(pips, [("waaw", 24)])
  expect_shown(pips, ["Streak 1", "Score 10"])
}

// How far across and down the dog is from where it starts with seed 5.
pub fn dog_offset(pips: HostProcess) -> (Int, Int) {
  for row, line in screen_of(pips).lines() {
    if line.char_list().find('@') is some(column) { return (column / 2 - 8, row - 17) }
  }

  panic("there's no dog")
}
