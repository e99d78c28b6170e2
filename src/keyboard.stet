// Puts together the keys whose bytes arrive apart, as they do on a slow link.
//
// The library waits only 50 ms after an Esc, and takes the rest of a slower key for typed letters.
// That wait can't be set, so this module gives the library only whole keys.
import queue
import screen_io { ScreenIo }
import tasks
import extra/term_ui as ui
import extra/tui { InputParser }

// A key's pieces may be half a second apart, and an unfinished key has to be gone within a second.
const max_gap = 750ms

const escape: u8 = 0x1b

// One read and what was left unfinished before it both fit in the 4096 that `ui.run` asks for.
const max_read_bytes = 2048

// How many reads' worth of keys may wait while the screen is busy, as in a save. The number only
// limits memory. If the queue fills, `gather_keys` waits for room, and no key is lost.
const max_waiting_reads = 64

// The queue that carries whole keys from the task that reads the terminal to the library's task.
// Tasks can't edit one variable, so the queue is behind a shared port, which both of them can call.
shared port Typed = queue.Queue<List<u8>> { handle }

// The functions of `queue` reach a queue through a function like this one.
fn typed(take request: queue.Request<List<u8>>) -> queue.Response<List<u8>> {
  Typed.handle(request)
}

// The terminal, but with the keys from `Typed`.
type WholeKeys {}

WholeKeys is ScreenIo {
  forward size, palette, is_full_screen, hold, release, draw, write, wait_for_resize, suspend

  fn read(self, _max_bytes: Size) -> ScreenIo.read {
    match take queue.pop(typed) {
      :ok(keys) => :bytes(keys)
      :done => :closed

      // `pop` gives up only if this task was canceled or its time ran out. A provider answers
      // `:canceled` to both, and Stet turns that into `:timed_out` if it was the time.
      :not_yet => :canceled
    }
  }
}

// Does what `ui.run` does, with whole keys.
//
// The terminal is read in a task of its own, so that a gap is timed rightly even while the screen
// waits for a save or for a slow link.
pub fn run<S: Copy + Owned>(
  edit state: S,
  options: ui.Options,
  view: concurrent fn(edit S, edit ui.ViewProvider),
) -> ui.Ending {
  with Typed = queue.Queue<List<u8>>.new(max_waiting_reads) {
    tasks.cancel_when(
      () => with ScreenIo = WholeKeys {} { ui.run(edit state, options, view) },
      () => {
        gather_keys()
        queue.close(typed)
        _ = tasks.sleep(forever)  // Keys that came before the end of the input still count.
      },
    )
  }
}

fn gather_keys() {
  var parser = InputParser.new(max_read_bytes), ends_in_escape = false
  while not tasks.is_canceled() {
    patience = if parser.is_waiting() { max_gap } else { forever }
    match tasks.limit_waits(patience, () => ScreenIo.read(max_read_bytes)) {
      :bytes(piece) => {
        // Esc was a key by itself, and mustn't turn the next one into an Alt key.
        if ends_in_escape and piece.first() is not some('[' | 'O') {
          forget_unfinished(edit parser)
        }

        ends_in_escape = piece.last() == escape
        parser.push(piece)
        keys = finished_keys(edit parser)
        if not keys.is_empty() and not queue.put(typed, keys) { return }
      }
      :timed_out => forget_unfinished(edit parser)
      :closed | :canceled | :malformed => return
    }
  }
}

// The bytes of the keys that are now whole. Esc and the Alt keys are left out, since the game has
// no use for them and some could run together with the next key. So is all that isn't a key.
fn finished_keys(edit parser: InputParser) -> List<u8> {
  var bytes = List<u8>()
  while parser.next() is some(event) {
    if event is :key(key, mods) and key is not :escape and not mods.has_alt {
      bytes.extend(parser.last_bytes())
    }
  }

  bytes
}

fn forget_unfinished(edit parser: InputParser) {
  parser.flush()
  while parser.next() is not none {}
}
