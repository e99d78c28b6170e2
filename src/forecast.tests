// The forecast and the advice, as the screen shows them.
import extra/tui { Color }
import ./game { Game }
import ./reading { glyphs, text_of }
import ./sheepdog
import ./sitting { Sitting }
import ./tally { HeadStart }

// The lines beside the promise's picture.
fn Sitting.promise_lines(edit self) -> List<Text> {
  glyphs(@frame())[2..6].map(line => "{text_of(line[61..]).trim()}")
}

fn Sitting.advice_color(edit self) -> Color? { glyphs(@frame())[5][61].style.color }

// Waits for the landing, and expects this forecast after every beat.
fn Sitting.keep_still(edit self, forecast: Int) {
  while @playing.phase is :rolling {
    @wait_beats(1)
    expect @promise_lines()[2] == "If you stay: {forecast}"
  }
}

test "the advice allows for a pip that will slide in" {
  var sitting = Sitting.new(6)
  sitting.win_with("waas")
  expect sitting.promise_lines()
    == ["Promised: 4", "Now on sky: 4", "If you stay: 5", "Chase 1 out"]
  sitting.press(" ")
  sitting.keep_still(forecast: 5)
  sitting.expect_shown(["5 on top, not 4."])
}

test "the advice allows for a pip that will slide out" {
  var sitting = Sitting.new(13)
  sitting.win_with("sssa")
  expect sitting.promise_lines() == ["Promised: 2", "Now on sand: 2", "If you stay: 1", "Herd 1 in"]
}

test "the advice is to chase out when the face has too few now, but too many would land" {
  var sitting = Sitting.new(54)
  for keys in ["sssa", "wwwd", "wssss", "swwaaaaa", "waaaass", "sddddd"] { sitting.win_with(keys) }
  expect sitting.promise_lines()
    == ["Promised: 2", "Now on rose: 1", "If you stay: 3", "Chase 1 out"]
}

test "the forecast follows each step before any pip has moved, and holds through the landing" {
  var sitting = Sitting.new(5)
  opening = sitting.promise_lines()
  expect opening == ["Promised: 4", "Now on sky: 3", "If you stay: 3", "Herd 1 in"]
  sitting.press("waa")
  expect sitting.promise_lines() == opening
  sitting.press("w ")
  expect sitting.promise_lines()
    == ["Promised: 4", "Now on sky: 3", "If you stay: 4", "Just right!"]
  expect sitting.advice_color() == :green and sitting.playing.phase is :waiting
  sitting.press(" ")
  sitting.keep_still(forecast: 4)
  sitting.expect_shown(["4 on top, as promised."])
}

// A key, or one beat's wait.
table Move | keys: Str {
  up       | "w"
  right    | "d"
  down     | "s"
  left     | "a"
  space    | " "
  hurry    | "\r"
  hold     | "\r\r\r\r\r\r"
  wait     | ""
}

// Plays a copy of the game to its landing, and counts the pips on top.
fn landed_by_keeping_still(take playing: Game) -> Int {
  if playing.phase is :waiting { playing.toggle_pause() }
  while playing.phase is :rolling { playing.beat() }
  playing.round.flock.pips.count(cell => cell.face == playing.round.throw.pose.top)
}

test "at any moment of any throw, keeping still bears out the forecast and the advice" (
  seed: u32,
  streak: HeadStart,
  moves: [Move; 24],
) {
  set_time_limit(120s)
  var sitting = Sitting.new(seed)
  for _ in 0..streak {
    sheepdog.play_round(edit sitting.playing)
    sitting.playing.next_round()
  }

  for move in moves {
    before = sitting.playing
    landed = landed_by_keeping_still(before)
    short = before.round.promise - landed
    expect sitting.promise_lines()[2] == "If you stay: {landed}"
    expect sitting.promise_lines()[3] == match short.sign() {
      0 => "Just right!"
      1 => "Herd {short} in"
      else => "Chase {-short} out"
    }

    expect sitting.advice_color() == if short == 0 { :green } else { :red }
    expect sitting.playing.round == before.round  // Drawing them changed nothing.
    if move is :wait { sitting.wait_beats(1) } else { sitting.press(move.keys) }
  }
}
