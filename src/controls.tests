// What each key does. For keys that arrive in pieces, see keyboard.tests.
import random
import ./cube { Course, Face, neighbors }
import ./game { Game }
import ./reading { way_on_screen }
import ./round { Round }
import ./sheepdog
import ./sitting { Sitting }
import ./unfolding { Square, panel, square }

fn Sitting.dog_square(self) -> Square {
  square(@playing.round.throw.landing(), @playing.round.flock.dog.cell)
}

test "each key moves the dog that way on the screen" {
  (keys, across, downward) = each(
    (["\x1b[A", "w", "k"], 0, -1),
    (["\x1b[B", "s", "j"], 0, 1),
    (["\x1b[C", "d", "l"], 1, 0),
    (["\x1b[D", "a", "h"], -1, 0),
  )
  var sitting = Sitting.new()
  start = sitting.dog_square()
  sitting.press(keys[each(0..3)])
  expect sitting.dog_square() == Square { column: start.column + across, row: start.row + downward }
}

test "on every face, a key sends the dog one step that way on the screen, and moves nothing else" {
  seed = each(1..=4)
  var sitting = Sitting.new(u64(seed)), rng = random.new(seed), tried = Set<(Face, Int)>()
  dealt = sitting.playing.round
  while tried.size < 6 * 4 {
    key = rng.below(4)
    for _ in 0..=rng.below(4) {
      from = sitting.playing.round.flock.dog.cell
      toward = neighbors(from.face)
          .first_where(way => way_on_screen(dealt.throw.landing(), from.face, way) == key)
        else panic("nothing leads that way")
      to = Course { cell: from, toward }.next().cell
      sitting.press(["w", "d", "s", "a"][key])
      expect sitting.playing.round.flock.dog.cell
        == if dealt.flock.pips.has(to) { from } else { to }
      tried.add((from.face, key))
    }
  }

  expect sitting.playing.round.flock.pips == dealt.flock.pips
  expect sitting.playing.round.throw == dealt.throw
}

test "over an edge that was cut, the dog comes out on the true neighbor, turned to match" {
  // The dog starts on the lowest face, and runs off its left edge onto the left arm, from below.
  var sitting = Sitting { playing: Game.new(5) }
  expect sitting.dog_square() == Square { column: 8, row: 16 }
  sitting.press("aa")
  expect sitting.dog_square() == Square { column: 2, row: 11 }
  expect sitting.screen().contains("@^")
}

test "a round is won by keys, the next is lost, and space brings a new die" {
  var sitting = Sitting.new()
  for toward in sheepdog.winning_walk(sitting.playing) {
    current = sitting.playing.round
    arrow = panel(current.throw.landing(), current.flock.dog.cell.face).arrow(toward)
    sitting.press(["w", "d", "s", "a"][Int(arrow)])
    sitting.wait_beats(1)
  }

  sitting.press("wasd")  // Late steps don't dismiss the verdict.
  sitting.expect_shown(["Good dog!"])
  sitting.press("  ")
  sitting.wait_beats(sitting.playing.round.throw.total_beats())
  sitting.expect_shown(["The streak ends at 1."])
  sitting.press(" ")
  sitting.expect_shown(["Streak 0   Best 1"])
}

test "through a long streak with pauses, the keys steer and the last lines tell the truth" {
  set_time_limit(120s)
  var sitting = Sitting.new()
  for streak in 1..=11 {
    Round { throw, promise, .. } = copy sitting.playing.round
    goal = "Have exactly {promise} on {throw.landing().top.name} when"
    for toward in sheepdog.winning_walk(sitting.playing) {
      key = way_on_screen(throw.landing(), sitting.playing.round.flock.dog.cell.face, toward)
      sitting.press(["w", "d", "s", "a"][key] + "  ")
      sitting.expect_shown([goal])
      sitting.wait_beats(1)
    }

    sitting.expect_shown(["{promise} on top, as promised."])
    sitting.expect_shown(["Streak {streak}   Best {streak}"])
    sitting.press(" ")
  }

  sitting.play(" ", 20)
  lost = sitting.playing.round
  count = lost.flock.pips.count(cell => cell.face == lost.throw.pose.top)
  sitting.expect_shown(["{count} on top, not {lost.promise}. The streak ends at 11."])
}

test "Caps Lock doesn't stop the dog" {
  var small = Sitting.new(5), capital = Sitting.new(5)
  small.press("waaw")
  capital.press(each("WAAW", "KHHK"))
  expect capital.screen() == small.screen()
}

// Whether the player has quit, and how the game stands, after `keys` on a screen of this width.
fn outcome(lead_in: Str, columns: Int, keys: Str) -> (Bool, game.Phase, Round) {
  var sitting = Sitting.new()
  sitting.press(lead_in)
  sitting.session.resize((columns, 24))
  _ = sitting.frame()
  sitting.press(keys)
  (sitting.session.has_quit(), sitting.playing.phase, sitting.playing.round)
}

test "any capital letter does just what its small one does, and a pasted letter does nothing" {
  letter = each("abcdefghijklmnopqrstuvwxyz".char_list())
  (small, capital) = ("{letter}", "{letter.upper_ascii()}")

  // The throw is yet to start, rolling, paused, over or out of sight.
  (lead_in, columns) =
    each(("", 80), ("d\r", 80), ("d\r ", 80), (" " + "\r".repeat(24), 80), (" ", 79))
  expect outcome(lead_in, columns, capital) == outcome(lead_in, columns, small)
  expect outcome(lead_in, columns, "\x1b[200~{small}{capital}\x1b[201~")
    == outcome(lead_in, columns, "")
}
