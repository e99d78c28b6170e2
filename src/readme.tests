// The examples in README.md.
import ./sitting { Sitting }

const readme: [u8] = embed "../README.md"

test "the README shows the screen that its first game opens on" {
  var sitting = Sitting.new(5)
  indented = sitting.screen().trim_end().lines().map(line => "{"    {line}".trim_end()}\n")
  expect readme.contains(indented.join(""))
}

test "the README's first win works" {
  var sitting = Sitting.new(5)
  for key in ["\x1b[C", "\x1b[A", "\x1b[A"] {
    sitting.press(key)
    sitting.wait_beats(2)
  }

  sitting.wait_beats(90)
  sitting.expect_shown(["4 on top, as promised."])
}

test "the README's first call works, at anything near its pace" {
  pace = each(250ms, 400ms, 500ms, 600ms, 750ms)
  var sitting = Sitting.new(5)
  for key in "sswwwwddddss".chars {
    sitting.press("{key}")
    sitting.wait_on_timers(pace)
  }

  sitting.expect_shown(["At the roll: 2 ✓"])
  sitting.wait_on_timers(10s)
  sitting.expect_shown(["Pot 10"])
}
