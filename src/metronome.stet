// Turns the time that the die spends rolling into beats.
//
// One of the library's timers starts again whenever it's left out of a frame, so each pause would
// lose the part of a beat that had passed.
import bytes { Bytes, encode_to, try_decode }
import extra/term_ui as ui

const beat_time = 250ms

// The next beat comes `wait` after `started`, which is none while it's stopped.
type Metronome { started: Duration? = none, wait: Duration = beat_time }

Metronome is Bytes

// Returns true once for each quarter of a second of running. Call it in every pass of the view.
pub fn is_beat_due(is_running: Bool) -> Bool {
  var is_due = false
  ui.with_state(
    "metronome",
    "beat",
    Metronome {},
    try_decode<Metronome>,
    encode_to<Metronome>,
    (edit metronome) => { is_due = metronome.tick(is_running) },
  )
  is_due
}

fn Metronome.tick(edit self, is_running: Bool) -> Bool {
  now = ui.elapsed()
  started = @started else now
  left = @wait - (now - started)
  if not is_running {
    (@started, @wait) = (none, left)
    return false
  }

  @started = started
  if not ui.after("beat after {started.micros()}", @wait) { return false }

  // A late beat doesn't delay the next. Whole beats that were missed, as in Ctrl-Z, are skipped.
  (@started, @wait) = (now, beat_time - (-left) % beat_time)
  true
}
