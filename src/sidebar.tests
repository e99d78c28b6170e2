import random
import ./flock { Flock }
import ./pose { upright }

fn sample(beats: Int) -> Text {
  var throw = Throw.new(upright, [:east, :north], 20)
  for _ in 0..beats { throw.beat() }
  draw(Round { flock: Flock.new(), throw, promise: 6 }).text()
}

test "the promise is set against the face that will land on top" {
  expect sample(0).contains(each("Promised: 6", "Now on sand: 4", "Herd 2 in"))
  expect advice(5, 2) == "Chase 3 out" and advice(2, 2) == "Just right!"
}

test "each promise's picture has that many pips" (number: Promise) {
  expect face_picture(number).sum(line => line.count("●")) == number
}

test "the path runs east and then north, and marks where the die is" {
  path = sample(20).lines()[11..15].map(line => "{line.trim_end()}")
  expect path
    == ["              sand", "               ★", "         snow mint", "          →  [ ↑ ]"]
}

test "the next event is announced" {
  expect sample(0).contains("Next roll: east")
  expect sample(39).contains("Tipping north!")
  expect sample(40).contains("Settling")
  expect sample(60).contains("Landed")
}

test "every throw fits on the table" (seed: u32, streak: u8) {
  var rng = random.new(seed)
  dealt = round.deal(edit rng, Flock.new(), upright, streak).throw
  picture = draw_table(dealt).text()
  expect Arrow.all.sum(arrow => picture.count(arrow.symbol)) == dealt.rolls.size
  expect picture.count("★") == 1
}
