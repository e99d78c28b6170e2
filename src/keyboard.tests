// These tests type at the real main, on a simulated machine whose link is slow.
import server/scenarios { HostProcess, set_disk_fault, wait }
import ./driving { dog_offset, expect_shown, open_game, screen_of }
import ./main

// Types the keys, with this gap for each `|`, and gives the game a moment to draw.
fn type_with_gaps(pips: HostProcess, keys: Str, gap: Duration) {
  for at, piece in keys.split('|').list() {
    if at > 0 { wait(gap) }
    pips.type_text(piece)
  }

  wait(10ms)
}

fn has_started(pips: HostProcess) -> Bool { not screen_of(pips).contains("Move to start") }

test "an arrow that comes in pieces starts the throw, and moves the dog one cell that way"
    with scenarios {
  set_time_limit(120s)
  front = each("\x1b|[", "\x1b[|", "\x1b|[|", "\x1b|O", "\x1bO|")
  scenarios.run(main.main, autostart: false, () => {
    for gap in [100ms, 300ms] {
      for (letter, offset) in [("A", (0, -1)), ("B", (0, 1)), ("C", (1, 0)), ("D", (-1, 0))] {
        pips = open_game("--seed 5")
        type_with_gaps(pips, front + letter, gap)
        expect dog_offset(pips) == offset and has_started(pips)
        pips.signal(:kill)
      }
    }
  })
}

test "a key that the game doesn't use does nothing in pieces, and the next key works"
    with scenarios {
  keys = each("\x1b|OQ", "\x1bO|Q", "\x1b|OS", "\x1b|[H", "\x1b|[1;5A", "\x1b|[[A")
  gap = each(100ms, 300ms)
  scenarios.run(main.main, autostart: false, () => {
    pips = open_game("--seed 5")
    type_with_gaps(pips, keys, gap)
    expect pips.exit_code() is none
    expect dog_offset(pips) == (0, 0) and not has_started(pips)
    type_with_gaps(pips, "w", gap)
    expect dog_offset(pips) == (0, -1)
  })
}

test "a letter counts as typed after Esc alone, or after a bracket alone" with scenarios {
  (keys, offset) = each(("\x1b|w", (0, -1)), ("\x1b|A", (-1, 0)), ("[|A", (-1, 0)))
  gap = each(100ms, 300ms)
  scenarios.run(main.main, autostart: false, () => {
    pips = open_game("--seed 5")
    type_with_gaps(pips, keys, gap)
    expect dog_offset(pips) == offset
    type_with_gaps(pips, "\x1b|q", gap)
    expect pips.exit_code() == 0
  })
}

test "one piece can finish a key, hold a whole one and begin another" with scenarios {
  scenarios.run(main.main, autostart: false, () => {
    (slow, plain) = (open_game("--seed 5"), open_game("--seed 5"))
    plain.type_text("waaw")
    type_with_gaps(slow, "w\x1b|[Da\x1b[|A ", 100ms)
    expect dog_offset(slow) == dog_offset(plain)
    expect_shown(slow, ["If you stay: 4", "Just right!"])
  })
}

test "an unfinished key is forgotten" with scenarios {
  scenarios.run(main.main, autostart: false, () => {
    pips = open_game("--seed 5")
    type_with_gaps(pips, "\x1b[|A", 2s)
    expect dog_offset(pips) == (-1, 0)
  })
}

// What terminals send after an Esc, and the one-byte key that does the same, if any does.
const escape_keys: List<(Text, Text)> = [
  ("[A", "w"),
  ("[B", "s"),
  ("[C", "d"),
  ("[D", "a"),
  ("OA", "w"),
  ("OB", "s"),
  ("OC", "d"),
  ("OD", "a"),
  ("[1;1A", "w"),
  ("OM", "\r"),
  ("[H", ""),
  ("OH", ""),
  ("[3~", ""),
  ("OQ", ""),
  ("OS", ""),
  ("[15~", ""),
  ("[1;5A", ""),
  ("[1;2Q", ""),
  ("O5Q", ""),
  ("O1;2S", ""),
  ("[[A", ""),
  ("[[D", ""),
  ("[a", ""),
  ("Od", ""),
  ("Oq", ""),
  ("[200~wq\x1b[A\x1b[201~", ""),
]

// What came before a key, and should make no difference to it.
type LeadIn = nothing | lone_escape | unfinished_key(u8)

// The time between two bytes of a key.
table Gap  | time: Duration {
  together | 0s
  brief    | 20ms
  slow     | 100ms
  longest  | 500ms
}

type Stroke { lead_in: LeadIn, key: u8, gaps: [Gap; 5] }

// Sends the bytes with these gaps between them, over and over.
fn send_apart(pips: HostProcess, bytes: [u8], gaps: [Gap]) {
  var start = 0
  for end in 1..bytes.size {
    gap = gaps[(end - 1) % gaps.size]
    if gap is :together { continue }
    pips.type_bytes(bytes[start..end])
    wait(gap.time)
    start = end
  }

  pips.type_bytes(bytes[start..])
}

test "however keys are broken up, the game goes just as it does for their plain letters" (
  strokes: [Stroke; 8],
) with scenarios {
  set_time_limit(120s)
  scenarios.run(main.main, autostart: false, () => {
    (slow, plain) = (open_game("--seed 5"), open_game("--seed 5"))
    for Stroke { lead_in, key, gaps } in strokes {
      match lead_in {
        :nothing => {}
        :lone_escape => type_with_gaps(slow, "\x1b", 0s)
        :unfinished_key(which) => {
          type_with_gaps(slow, ["\x1b[", "\x1bO", "\x1b[1;", "\x1b[[", "\x1b"][which % 5], 0s)
          wait(990ms)
        }
      }

      (rest, letter) = escape_keys[key % escape_keys.size]
      send_apart(slow, "\x1b{rest}", gaps)
      plain.type_text(letter)
      wait(7ms)
      expect slow.exit_code() is none and screen_of(slow) == screen_of(plain)
    }
  })
}

test "no key does anything else for having each of its bytes come half a second late"
    with scenarios {
  set_time_limit(120s)
  scenarios.run(main.main, autostart: false, () => {
    (slow, plain) = (open_game("--seed 5"), open_game("--seed 5"))
    for (rest, letter) in escape_keys {
      send_apart(slow, "\x1b{rest}", [:longest])
      plain.type_text(letter)
      wait(7ms)
      expect slow.exit_code() is none and screen_of(slow) == screen_of(plain)
    }
  })
}

test "a key stays whole if a slow save comes between its pieces" with scenarios {
  scenarios.run(main.main, autostart: false, () => {
    pips = open_game("--seed 5 --record r")
    set_disk_fault(:slow(2s))
    type_with_gaps(pips, "waaw" + "\r".repeat(24) + "\x1b|OQ", 100ms)
    wait(10s)
    expect pips.exit_code() is none
    expect_shown(pips, ["Streak 1"])
  })
}

test "an Alt key does nothing, and neither it nor Esc swallows or delays the next key"
    with scenarios {
  set_time_limit(120s)
  scenarios.run(main.main, autostart: false, () => {
    pips = open_game("--seed 5")
    for after_escape in ["", "\x1b", "w", "q", "]", "P", "_", "\r"] {
      for (key, offset) in [("s", (0, 1)), ("W", (0, 0))] {
        type_with_gaps(pips, "\x1b{after_escape}|{key} ", 5ms)
        expect dog_offset(pips) == offset
      }
    }
  })
}

test "Ctrl-C works in the middle of a key" with scenarios {
  front = each("\x1b", "\x1b[", "\x1bO", "\x1b[1;")
  scenarios.run(main.main, autostart: false, () => {
    pips = open_game("--seed 5")
    type_with_gaps(pips, "{front}|\x03", 100ms)
    expect pips.exit_code() == 130
  })
}

test "a paste is ignored however long it stalls, and then the keys work" with scenarios {
  scenarios.run(main.main, autostart: false, () => {
    pips = open_game("--seed 5")
    type_with_gaps(pips, "\x1b[200~a|q\x1b|q\x1b|[20|1~w", 2s)
    expect dog_offset(pips) == (0, -1) and pips.exit_code() is none
  })
}

test "the end of the input ends the game, after the keys that came before it" with scenarios {
  (keys, exit_code) = each(("wq", 0), ("w\x1b[", 130))
  scenarios.run(main.main, autostart: false, () => {
    pips = open_game("--seed 5")
    pips.type_text(keys)
    pips.close_input()
    expect pips.wait_for_exit(1s) == exit_code
  })
}
