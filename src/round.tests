import ./cube { Cell }
import ./pose { upright }
import ./sheepdog { any_way }
import ./sitting { Sitting }

fn played_out(take round: Round) -> Round {
  while not round.throw.has_landed() { beat(edit round.flock, edit round.throw) }
  round
}

// How far the landing will be from the promise if the dog keeps still.
fn idle_miss(round: Round) -> Int {
  landed = played_out(round)
  (landed.flock.count_on(landed.throw.pose.top) - round.promise).abs()
}

test "left alone, the ace slides two cells as the die leans, and stops when it's pinned" {
  var flock = Flock.new(), throw = Throw.new(upright, [:east, :east], 12)
  for _ in 0..7 { beat(edit flock, edit throw) }
  expect flock.pips[0] == Cell { face: :snow, x: 0, y: 0 }
  for _ in 7..12 { beat(edit flock, edit throw) }
  expect flock.pips[0] == Cell { face: :snow, x: 2, y: 0 }
  for _ in 12..36 { beat(edit flock, edit throw) }
  expect flock.pips[0] == Cell { face: :snow, x: 2, y: 0 }
}

test "a dog that keeps still never keeps a promise" (seed: u32, pose: Pose, streak: u8) {
  var rng = random.new(seed)
  expect idle_miss(deal(edit rng, Flock.new(), pose, streak)) != 0
}

test "a throw never doubles back" (seed: u32) {
  var rng = random.new(seed)
  rolls = choose_rolls(edit rng, 4)
  expect not (rolls.has(:north) and rolls.has(:south))
  expect not (rolls.has(:east) and rolls.has(:west))
}

test "every throw that doesn't double back is dealt sooner or later" {
  (streak, throws) = each((0, 4), (1, 12), (6, 28), (15, 60))
  var rng = random.new(1), dealt = Set<List<Compass>>()
  for _ in 0..10 * throws {
    dealt.add(deal(edit rng, Flock.new(), upright, streak).throw.rolls)
  }

  expect dealt.size == throws
}

test "a bare face and a crowded one get the nearest promise" (seed: u32) {
  var rng = random.new(seed)
  expect choose_promise(edit rng, 0, 1) == 1
  expect choose_promise(edit rng, 6, 1) == 5
  expect choose_promise(edit rng, 21, 4) == 6
}

test "each streak gets its rolls and its time, and promises at every distance up to its reach" {
  (streaks, rolls, seconds, reach) = each(
    ([0, 0], 1, 24, 1),
    ([1, 2], 2, 24, 1),
    ([3, 5], 2, 21, 2),
    ([6, 9], 3, 20, 2),
    ([10, 14], 4, 20, 3),
    ([15, 1_000_000], 4, 15, 3),
  )
  streak = streaks[each(0..2)]
  var rng = random.new(1), distances = Set<Int>()
  for _ in 0..30 {
    var round = deal(edit rng, Flock.new(), upright, streak)
    for _ in 0..4 * seconds { beat(edit round.flock, edit round.throw) }
    expect round.throw.has_landed() and round.throw.rolls_done == rolls
    distances.add(idle_miss(round))
  }

  expect distances.keys().sorted() == [1, 2, 3][..reach]
}

// The proof allows for pips so bunched that no throw is in reach, so this checks that one always
// is.
test "at every difficulty, promises stay in reach as the pips bunch up, even if the dog roams" {
  (streak, reach, dog_steps, seeds) = each(
    (0, 1, 10, 3),
    (1, 1, 0, 10),
    (2, 1, 10, 3),
    (3, 2, 10, 3),
    (6, 2, 10, 3),
    (10, 3, 10, 3),
    (15, 3, 10, 3),
  )
  var rng = random.new(each(0..seeds)), flock = Flock.new(), pose = upright
  for _ in 0..40 {
    var round = deal(edit rng, flock, pose, streak)
    expect 1 <= idle_miss(round) <= reach

    for _ in 0..dog_steps { round.flock.walk_dog(any_way(edit rng, round.flock.dog)) }

    landed = played_out(round)
    (flock, pose) = (landed.flock, landed.throw.pose)
  }
}

test "the promise is in reach even when most throws would land on a crowded face" {
  var sitting = Sitting.new(1_494_965)
  for keys in ["aa\raa\ra\raawww", "s\rw\rw"] { sitting.win_with(keys) }

  sitting.play(" ", 24)
  landed = sitting.playing.round
  expect (landed.flock.count_on(landed.throw.pose.top) - landed.promise).abs() == 1
}
