// Calls and points, as the screen shows them.
import random
import ./game { Game }
import ./reading { glyphs, text_of }
import ./referee { Referee, at_the_roll }
import ./sheepdog
import ./sitting { Sitting }
import ./tally { HeadStart }

// Whether `At the roll` is green, and whether it has a tick.
fn Sitting.at_roll_signs(edit self) -> (Bool, Bool) {
  line = glyphs(@frame())[17][30..50]
  (line[0].style.color == :green, line.any(glyph => glyph.char == '✓'))
}

// Each mark on the path after the name of its stop, in alphabetical order.
fn Sitting.marked_stops(edit self) -> List<Text> {
  screen = glyphs(@frame())
  var marked = List<Text>()
  for row in 10..20 {
    for column in 52..80 {
      mark = screen[row][column].char
      if mark is not '✓' | '✗' { continue }
      name = text_of(screen[row - 1][column..column + 4])
      marked.push("{name.trim()} {mark}")
    }
  }

  marked.sorted()
}

test "a missed call doesn't stop a kept promise from scoring" {
  var sitting = Sitting.new(5)
  sitting.expect_shown(["Call: 2 on snow", "At the roll: 1", "Pot 0", "Score 0", "High 0"])
  expect sitting.at_roll_signs() == (false, false)
  sitting.play("waaw", 12)
  expect sitting.marked_stops() == ["snow ✗"]
  expect not sitting.screen().contains(each("Call", "At the roll"))
  sitting.play("", 12)
  sitting.expect_shown(["4 on top, as promised.", "10 points won."])
  sitting.expect_shown(["Streak 1", "Score 10", "High 10"])
}

test "calls fill the pot over five throws, and a wrong landing loses only the last pot" {
  var sitting = Sitting.new(7)
  sitting.press("asswwa")
  sitting.expect_shown(["Call: 2 on snow", "At the roll: 2", "If you stay: 3", "Herd 1 in"])
  expect sitting.at_roll_signs() == (true, true)
  sitting.play("", 12)
  sitting.expect_shown(["Pot 10", "Score 0"])
  expect sitting.marked_stops() == ["snow ✓"]
  for keys in ["ddddw", ""] {  // More presses of Enter add nothing.
    sitting.play(keys, 12)
    sitting.expect_shown(["20 points won.", "Pot 0", "Score 20"])
  }

  sitting.press(" ")
  sitting.expect_shown(["Call: 1 on sky", "At the roll: 0", "+20"])
  expect sitting.pips_shown(:sky).size == 4
  sitting.play("aasa", 8)
  sitting.expect_shown(["Pot 20", "Call: 3 on snow", "At the roll: 2"])
  sitting.play("ww", 8)
  sitting.expect_shown(["Pot 50"])
  sitting.play("", 8)
  sitting.expect_shown(["60 points won.", "Score 80"])

  sitting.press(" ")
  sitting.expect_shown(["Call: 2 on sand", "At the roll: 3"])
  sitting.play("aawwaaaaa", 8)
  sitting.expect_shown(["Pot 40", "Call: 9 on plum", "At the roll: 10"])
  sitting.play("w", 8)
  sitting.expect_shown(["Pot 90"])
  sitting.play("ss", 8)
  sitting.expect_shown(["Score 180"])

  sitting.play(" dd", 7)
  sitting.expect_shown(["Pot 50", "Call: 3 on rose", "At the roll: 2"])
  sitting.play("", 7)
  sitting.expect_shown(["Pot 50"])
  expect sitting.marked_stops().has("rose ✗")
  sitting.play("", 7)
  sitting.expect_shown(["Streak 4", "Score 240"])

  sitting.play(" wwwww", 7)
  sitting.expect_shown(["Pot 10"])
  sitting.play("dssss", 7)
  sitting.expect_shown(["Pot 30", "High 240"])
  sitting.play("", 7)
  sitting.expect_shown(["1 on top, not 2.", "30 points lost.", "Pot 0", "Score 240", "High 240"])
  sitting.press(" ")
  sitting.expect_shown(["Streak 0", "Score 0", "Best 4", "High 240", "+10"])
  expect not sitting.screen().contains("points")
}

fn Sitting.expect_agreement(edit self, watching: Referee) {
  current = @playing.round
  pot = if current.throw.has_landed() { 0 } else { watching.at_stake() }
  @expect_shown(["Pot {pot}", "Score {watching.score()}", "High {watching.high}"])
  if @playing.phase is :broken { @expect_shown(["{watching.at_stake()} points lost."]) }
  expect @marked_stops().size == current.throw.rolls_done
  if watching.wanted is some(wanted) and at_the_roll(current) is some(still) {
    @expect_shown(["Call: {wanted} on {current.throw.pose.top.name}", "At the roll: {still}"])
    expect @at_roll_signs() == (still == wanted, still == wanted)
  } else {
    expect not @screen().contains("Call")
  }
}

// Runs at random for a while, or until the call is on course, or at the last stop the promise.
fn herd_at_random(edit playing: Game, edit rng: random.Rng) {
  for _ in 0..12 {
    is_content = playing.call.map(open => open.at_roll == open.wanted)
      else (playing.forecast.advice is :just_right)
    if is_content { return }
    playing.walk_dog(sheepdog.any_way(edit rng, playing.round.flock.dog))
  }
}

test "through steps, pauses, wins and losses, the screen has the referee's calls and points" {
  set_time_limit(120s)
  seed = each(1..=12)
  head_start = HeadStart(each(0, seed + 3))
  var sitting = Sitting.new(u64(seed), head_start), rng = random.new(seed)
  var watching = Referee.new(sitting.playing.round)
  for _ in 0..8 {
    while not sitting.playing.round.throw.has_landed() {
      if rng.chance(0.3) { herd_at_random(edit sitting.playing, edit rng) }
      if rng.chance(0.1) { sitting.playing.toggle_pause() }
      if rng.chance(0.05) { sitting.expect_agreement(watching) }
      before = sitting.playing.round
      sitting.playing.beat()
      watching.watch_beat(before, sitting.playing.round)
    }

    sitting.expect_agreement(watching)
    is_new_die = sitting.playing.phase is :broken
    sitting.press(" ")
    watching.watch_deal(sitting.playing.round, is_new_die)
    sitting.expect_agreement(watching)
  }
}
