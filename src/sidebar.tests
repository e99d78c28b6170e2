import colors { ColorSupport }
import random
import ./flock { Flock }
import ./palette { Colors, Supported }
import ./pose { Pose, upright }
import ./reading { glyphs, round_in_play, text_of }

with Colors = Supported { level: :ansi256 }

fn drawn(current: Round, support: ColorSupport = :ansi256) -> Frame {
  with Colors = Supported { level: support } { draw(current, current.forecast(), outcomes: []) }
}

fn sample(beats: Int) -> Text {
  var throw = Throw.new(upright, [:east, :north], 20)
  for _ in 0..beats { throw.beat() }
  drawn(Round { flock: Flock.new(), throw, promise: 6 }).text()
}

test "the promise is set against the face that will land on top" {
  expect sample(0).contains(each("Promised: 6", "Now on sand: 4", "If you stay: 4", "Herd 2 in"))
  expect wording(:chase_out(3)).0 == "Chase 3 out" and wording(:just_right).0 == "Just right!"
}

test "each promise's picture has that many pips" (number: Promise) {
  expect face_picture(number).sum(line => line.count("●")) == number
}

test "the path runs east and then north, and marks where the die is" {
  path = sample(20).lines()[12..16].map(line => "{line.trim_end()}")
  expect path
    == ["              sand", "               ★", "         snow mint", "          →  [ ↑ ]"]
}

test "each judged stop is marked under its name" {
  var throw = Throw.new(upright, [:east, :north], 1)
  for _ in 0..2 { throw.beat() }
  path = draw_table(throw, [:met, :missed]).text().lines()[5..7].map(line => "{line.trim_end()}")
  expect path == ["         snow mint", "         ✓→   ✗↑"]
}

test "the next event is announced" {
  expect sample(0).contains("Next roll: east")
  expect sample(39).contains("Tipping north!")
  expect sample(40).contains("Settling")
  expect sample(60).contains("Landed")
}

test "at any moment, it gives the promise, the face that will really land, and the next roll" (
  seed: u32,
  pose: Pose,
) {
  var current = round_in_play(seed, pose)
  shown = drawn(current).text()
  expect shown.contains("Promised: {current.promise}") and shown.count("●") == current.promise

  before = current.throw.pose
  while current.throw.pose == before and not current.throw.has_landed() { current.throw.beat() }
  for way in Compass.all {
    expect shown.contains(way.name) == (current.throw.pose.bottom() == before.side(way))
  }

  while not current.throw.has_landed() { current.throw.beat() }
  top = current.throw.pose.top
  count = current.flock.pips.count(cell => cell.face == top)
  expect shown.contains("Now on {top.name}: {count}\n")
}

test "every throw fits on the table" (seed: u32, streak: u8) {
  var rng = random.new(seed)
  dealt = round.deal(edit rng, Flock.new(), upright, streak).throw
  picture = draw_table(dealt, outcomes: []).text()
  expect Arrow.all.sum(arrow => picture.count(arrow.symbol)) == dealt.rolls.size
  expect picture.count("★") == 1
}

test "from the marked tile on, the die rolls just as the path shows" (
  seed: u32,
  pose: Pose,
  support: ColorSupport,
) {
  var current = round_in_play(seed, pose)
  picture = glyphs(drawn(current, support))
  var row =
    picture.find_where(line => line.any(glyph => glyph.char == '[')) else panic("no tile is marked")
  var column = picture[row].find_where(glyph => glyph.char == '[') else panic("no tile is marked")
  loop {
    before = current.throw.pose
    name = picture[row - 1][column..column + 5]
    expect text_of(name).trim() == before.top.name
    expect name.all(glyph => glyph.style.background == palette.tint_for(before.top, support))

    while current.throw.pose == before and not current.throw.has_landed() { current.throw.beat() }
    mark = picture[row][column + 2].char
    expect (mark == '★') == current.throw.has_landed()
    (way, across, downward) = match mark {
      '↑' => (Compass.north, 0, -2)
      '→' => (Compass.east, 5, 0)
      '↓' => (Compass.south, 0, 2)
      '←' => (Compass.west, -5, 0)
      else => break
    }

    expect current.throw.pose.bottom() == before.side(way)
    (column, row) = (column + across, row + downward)
  }
}

test "the time bar fills evenly, and reaches each arrow as that roll comes" {
  expect [0, 10, 20, 40, 60].map(beats => "{sample(beats).lines()[7]}") == [
    "─────────→────────↑────────",
    "━━━━─────→────────↑────────",
    "━━━━━━━━━→────────↑────────",
    "━━━━━━━━━→━━━━━━━━↑────────",
    "━━━━━━━━━→━━━━━━━━↑━━━━━━━━",
  ]
}

test "the advice is green only when keeping still would keep the promise" (promise: Promise) {
  // Four pips start on sand, which this throw lands on top, and four are there at the end.
  current = Round { flock: Flock.new(), throw: Throw.new(upright, [:east, :north], 20), promise }
  expect glyphs(drawn(current))[4][9].style.color == if promise == 4 { :green } else { :red }
}

test "a forecast of two digits fits, and so does its advice" {
  // Rocking the die to and fro bunches the pips up, as a long streak can.
  throw = Throw.new(upright, [:east, :west, :north, :north], 20)
  shown = drawn(Round { flock: Flock.new(), throw, promise: 1 }).text()
  expect shown.contains("If you stay: 11\n") and shown.contains("Chase 10 out\n")
}

test "the promise's picture has the tint of the face that will land on top" (
  seed: u32,
  pose: Pose,
  support: ColorSupport,
) {
  current = round_in_play(seed, pose)
  tint = palette.tint_for(current.throw.landing().top, support)
  for line in glyphs(drawn(current, support))[1..4] {
    expect line[..7].all(glyph => glyph.style.background == tint)
  }
}

test "the row for the notice is left blank" (seed: u32, pose: Pose) {
  expect drawn(round_in_play(seed, pose)).text().lines()[notice_row].is_blank()
}
