// When the beats come, and when they don't.
import ./sitting { Sitting }

test "time runs from the first move, and space pauses it" {
  var sitting = Sitting.new()
  sitting.wait_beats(5)
  sitting.expect_shown(["Move to start."])
  sitting.press("d")
  sitting.wait_beats(3)
  sitting.press(" ")
  sitting.wait_beats(5)
  sitting.expect_shown(["Paused."])
  expect sitting.playing.round.throw.beats_done() == 3
}

test "neither time nor Enter moves anything during a pause" {
  var sitting = Sitting.new()
  sitting.press("d")
  sitting.wait_beats(3)
  sitting.press(" ")
  paused = sitting.playing.round
  sitting.press("\r")
  sitting.wait_beats(8)
  expect sitting.playing.round == paused
  sitting.press(" ")
  sitting.wait_beats(1)
  expect sitting.playing.round.throw.beats_done() == 4
}

test "the game stands still while the terminal is too small, and q still quits" {
  var sitting = Sitting.new()
  sitting.press(" ")
  before = sitting.playing.round
  sitting.session.resize(each((79, 24), (80, 22)))
  sitting.expect_shown(["at least 80 by 23,"])
  sitting.press("d")
  sitting.wait_beats(5)
  sitting.press("q")
  expect sitting.playing.round == before and sitting.session.has_quit()
}

test "hurrying ends a round just as waiting does, and stops at the verdict" {
  var hurried = Sitting.new(), patient = Sitting.new()
  hurried.play("d", 1)
  expect hurried.playing.round.throw.beats_done() == 4
  hurried.play("", 40)
  patient.press("d")
  patient.wait_beats(160)
  hurried.expect_shown(["Landed"])
  expect hurried.screen() == patient.screen()
}

test "a round that was hurried to its end leaves no part of a beat to the next" {
  var sitting = Sitting.new()
  sitting.press(" ")
  sitting.wait_on_timers(200ms)
  sitting.press("\r".repeat(24) + "  ")
  sitting.wait_on_timers(249ms)
  expect sitting.playing.round.throw.beats_done() == 0
  sitting.wait_on_timers(1ms)
  expect sitting.playing.round.throw.beats_done() == 1
}

test "a beat comes each quarter of a second, whether or not the dog is running" {
  keys = each("", "d")
  var sitting = Sitting.new()
  sitting.press(" ")
  for beats in 0..8 {
    sitting.session.advance(249ms)
    sitting.press(keys)
    expect sitting.playing.round.throw.beats_done() == beats
    sitting.session.advance(1ms)
    sitting.press(keys)
    expect sitting.playing.round.throw.beats_done() == beats + 1
  }
}

test "the die rolls on for a player who pauses after every step" {
  var sitting = Sitting.new()
  for _ in 0..50 {
    sitting.press("d")
    sitting.session.advance(200ms)
    sitting.press(" ")
  }

  expect sitting.playing.round.throw.beats_done() == 40
}

type Interruption = step | space | hurry | resize

test "each quarter of a second that the die is seen rolling is a beat, however it's broken up" (
  moves: [(Interruption, u8); 16],
) {
  var sitting = Sitting.new(), is_rolling = false, is_seen = true, rolled = 0s
  for (interruption, ticks) in moves {
    match interruption {
      :step => {
        sitting.press("d")
        if is_seen { is_rolling = true }
      }
      :space => {
        sitting.press(" ")
        if is_seen { is_rolling = not is_rolling }
      }
      :hurry => {
        sitting.press("\r")
        if is_seen and is_rolling { rolled += 1s }
      }
      :resize => {
        is_seen = not is_seen
        sitting.session.resize((if is_seen { 80 } else { 79 }, 24))
        _ = sitting.frame()
      }
    }

    time = 1900us * Int(ticks)  // Up to nearly two beats, which leaves the die short of landing.
    sitting.wait_on_timers(time)
    if is_seen and is_rolling { rolled += time }
    expect sitting.playing.round.throw.beats_done() == rolled.ms() / 250
  }
}

test "the beats that a suspended game missed aren't made up, and a paused one sets no timer" {
  var sitting = Sitting.new()
  sitting.press(" ")
  sitting.session.advance(1h)
  sitting.wait_on_timers(249ms)
  expect sitting.playing.round.throw.beats_done() == 1
  sitting.press(" ")
  expect sitting.session.next_timeout() is none
}

test "the countdowns are rounded up, and each goes when there's nothing left to count to" {
  var sitting = Sitting.new(5)
  sitting.expect_shown(["Rolls in 12s", "Lands in 24s"])
  sitting.press(" ")
  for (beats, roll, landing) in [(3, 12, 24), (1, 11, 23), (43, 1, 13)] {
    sitting.wait_beats(beats)
    sitting.expect_shown(["Rolls in {roll}s", "Lands in {landing}s"])
  }

  for (beats, landing) in [(1, 12), (47, 1)] {
    sitting.wait_beats(beats)
    sitting.expect_shown(["Lands in {landing}s"])
    expect not sitting.screen().contains("Rolls in")
  }

  sitting.wait_beats(1)
  expect not sitting.screen().contains("Lands in")
}
