// Turns the time that the die spends rolling into beats.
//
// One of the library's timers starts again whenever it's left out of a frame, so each pause would
// lose the part of a beat that had passed.
import extra/term_ui as ui
import ./throw { beats_per_second }

const beat_time = 1s / beats_per_second

// The next beat comes `wait` after `started`, which is none while it's stopped.
pub type Metronome { started: Duration? = none, wait: Duration = beat_time }

pub fn Metronome.new() -> Metronome { Metronome {} }

// Returns true once for each `beat_time` of running. Call it in every pass of the view.
pub fn Metronome.tick(edit self, is_running: Bool) -> Bool {
  now = ui.elapsed()
  started = @started else now
  left = @wait - (now - started)
  if not is_running {
    (@started, @wait) = (none, left)
    return false
  }

  @started = started
  if not ui.after("beat after {started.micros()}", @wait) { return false }

  // A late beat doesn't delay the next. Whole beats that were missed, as in Ctrl-Z, are skipped.
  (@started, @wait) = (now, beat_time - (-left) % beat_time)
  true
}
