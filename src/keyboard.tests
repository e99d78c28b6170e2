// These tests type at the real main, on a simulated machine whose link is slow.
import server/scenarios { HostProcess, wait }
import ./driving { open_game, screen_of }
import ./main

// Types the keys, with this gap for each `|`, and gives the game a moment to draw.
fn type_with_gaps(pips: HostProcess, keys: Str, gap: Duration) {
  for at, piece in keys.split('|').list() {
    if at > 0 { wait(gap) }
    pips.type_text(piece)
  }

  wait(10ms)
}

// How far across and down the dog is from where it starts with seed 5.
fn dog_offset(pips: HostProcess) -> (Int, Int) {
  for row, line in screen_of(pips).lines() {
    if line.char_list().find('@') is some(column) { return (column / 2 - 8, row - 17) }
  }

  panic("there's no dog")
}

fn has_started(pips: HostProcess) -> Bool { not screen_of(pips).contains("Move to start") }

test "an arrow that comes in pieces starts the throw, and moves the dog one cell that way"
    with scenarios {
  set_time_limit(120s)
  front = each("\x1b|[", "\x1b[|", "\x1b|[|", "\x1b|O", "\x1bO|")
  scenarios.run(main.main, autostart: false, () => {
    for gap in [100ms, 300ms] {
      for (letter, offset) in [("A", (0, -1)), ("B", (0, 1)), ("C", (1, 0)), ("D", (-1, 0))] {
        pips = open_game("--seed 5")
        type_with_gaps(pips, front + letter, gap)
        expect dog_offset(pips) == offset and has_started(pips)
        pips.signal(:kill)
      }
    }
  })
}

test "a key that the game doesn't use does nothing in pieces, and the next key works"
    with scenarios {
  keys = each("\x1b|OQ", "\x1bO|Q", "\x1b|OS", "\x1b|[H", "\x1b|[1;5A", "\x1b|[[A")
  gap = each(100ms, 300ms)
  scenarios.run(main.main, autostart: false, () => {
    pips = open_game("--seed 5")
    type_with_gaps(pips, keys, gap)
    expect pips.exit_code() is none
    expect dog_offset(pips) == (0, 0) and not has_started(pips)
    type_with_gaps(pips, "w", gap)
    expect dog_offset(pips) == (0, -1)
  })
}

test "a letter counts as typed after Esc alone, or after a bracket alone" with scenarios {
  (keys, offset) = each(("\x1b|w", (0, -1)), ("\x1b|A", (-1, 0)), ("[|A", (-1, 0)))
  gap = each(100ms, 300ms)
  scenarios.run(main.main, autostart: false, () => {
    pips = open_game("--seed 5")
    type_with_gaps(pips, keys, gap)
    expect dog_offset(pips) == offset
    type_with_gaps(pips, "\x1b|q", gap)
    expect pips.exit_code() == 0
  })
}

test "an unfinished key is forgotten" with scenarios {
  scenarios.run(main.main, autostart: false, () => {
    pips = open_game("--seed 5")
    type_with_gaps(pips, "\x1b[|A", 2s)
    expect dog_offset(pips) == (-1, 0)
  })
}
