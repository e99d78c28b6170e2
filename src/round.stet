// A throw, the flock that rides it and the number that's promised for its landing.
part fairness, keeping_still

import random { Rng }
import ./flock { Flock, felt_holds, has_fled, has_slid }
import ./pose { Compass, Pose }
import ./throw { Throw, is_fresh, is_one_beat_on }

// Pips flee at every beat, but slide more slowly, so the dog can drive them uphill.
const beats_per_slide = 4

pub type Promise = Int where 1 <= it <= 6

pub data Round { flock: Flock, throw: Throw, promise: Promise }

// `reach` is how far the promise may be from what would land if the dog kept still.
data Difficulty { rolls: Size, rest_beats: Size, reach: Size }

table difficulty(streak: Size) -> Difficulty {
  0       => Difficulty { rolls: 1, rest_beats: 48, reach: 1 }
  1..=2   => Difficulty { rolls: 2, rest_beats: 32, reach: 1 }
  3..=5   => Difficulty { rolls: 2, rest_beats: 28, reach: 2 }
  6..=9   => Difficulty { rolls: 3, rest_beats: 20, reach: 2 }
  10..=14 => Difficulty { rolls: 4, rest_beats: 16, reach: 3 }
  else    => Difficulty { rolls: 4, rest_beats: 12, reach: 3 }
}

// Makes up the round that follows a streak of this length.
pub fn deal(edit rng: Rng, flock: Flock, pose: Pose, streak: Size) -> Round {
  claim result.flock == flock and is_fresh(result.throw, pose) and is_fair(result, streak)

  level = difficulty(streak)
  var throw = choose_throw(edit rng, pose, level)

  // Pips bunch up over a long streak, so avoid a face that can't be brought down to six in time.
  if is_crowded(flock, throw, level) {
    throw = rng.choice(uncrowded_throws(flock, pose, level)) else throw
  }

  Round { flock, throw, promise: choose_promise(edit rng, idle_count(flock, throw), level.reach) }
}

fn is_crowded(flock: Flock, throw: Throw, level: Difficulty) -> Bool {
  idle_count(flock, throw) > 6 + level.reach
}

spec fn could_be_dealt(throw: Throw, pose: Pose, level: Difficulty) -> Bool {
  is_fresh(throw, pose)
    and throw.rest_beats == level.rest_beats
    and throw.rolls.size == level.rolls
    and not doubles_back(throw.rolls)
}

fn uncrowded_throws(flock: Flock, pose: Pose, level: Difficulty) -> List<Throw> {
  claim every throw in result {
    could_be_dealt(throw, pose, level)
      and left_alone(flock, throw) is some(idle)
      and idle <= 6 + level.reach
  }

  claim every throw: Throw {
    if result.is_empty() and could_be_dealt(throw, pose, level) {
      left_alone(flock, throw) is some(idle) and idle > 6 + level.reach
    }
  }

  all_rolls(level.rolls)
    .map(rolls => Throw.new(pose, rolls, level.rest_beats))
    .filter(throw => not is_crowded(flock, throw, level))
}

// Every way to roll this many times without doubling back.
fn all_rolls(count: Size) -> List<List<Compass>> {
  claim every rolls in result { rolls.size == count and not doubles_back(rolls) }
  claim every rolls: List<Compass> {
    if rolls.size == count and not doubles_back(rolls) { result.has(rolls) }
  }

  if count == 0 { return [[]] }
  shorter = all_rolls(count - 1)
  longer = shorter.flat_map(with_one_more_roll)
  prove every rolls: List<Compass> {
    if rolls.size == count and not doubles_back(rolls) { longer.has(rolls) }
  } by {
    prove rolls == rolls[..count - 1] + [rolls[count - 1]]
    prove shorter.has(rolls[..count - 1])
    prove with_one_more_roll(rolls[..count - 1]).has(rolls)
  }

  longer
}

fn with_one_more_roll(rolls: List<Compass>) -> List<List<Compass>> {
  Compass.all.filter(way => not rolls.has(way.opposite())).map(way => rolls + [way])
}

fn choose_throw(edit rng: Rng, pose: Pose, level: Difficulty) -> Throw {
  Throw.new(pose, choose_rolls(edit rng, level.rolls), level.rest_beats)
}

// A thrown die has momentum, so it may veer but never doubles back.
fn choose_rolls(edit rng: Rng, count: Size) -> List<Compass> {
  claim result.size == count and not doubles_back(result)

  bearing = rng.below(4)
  ways = [Compass.all[bearing], Compass.all[(bearing + 1) % 4]]
  var rolls = List<Compass>()
  for _ in 0..count {
    invariant every way in rolls { way == ways[0] or way == ways[1] }

    rolls.push(ways[rng.below(2)])
  }

  rolls
}

fn choose_promise(edit rng: Rng, idle: Size, reach: Size) -> Promise {
  require reach >= 1

  claim is_fair_promise(result, idle, reach)

  numbers: [Promise; 6] = [1, 2, 3, 4, 5, 6]
  near = numbers.filter(number => 1 <= (number - idle).abs() <= reach)

  // If the face is so crowded that no number is in reach, six is the nearest.
  rng.choice(near) else 6
}

pub type Advice = herd_in(Size) | chase_out(Size) | just_right

// How many pips would land on top if the dog kept still from now on, and what to do about that.
pub data Forecast { count: Size, advice: Advice }

// The count is what keeping still would land, and following the advice to the letter would keep the
// promise.
pub spec fn is_true_of(forecast: Forecast, round: Round) -> Bool {
  left_alone(round.flock, round.throw) == forecast.count and match forecast.advice {
    :herd_in(more) => more > 0 and forecast.count + more == round.promise
    :chase_out(fewer) => fewer > 0 and forecast.count - fewer == round.promise
    :just_right => forecast.count == round.promise
  }
}

pub fn Round.forecast(self) -> Forecast {
  claim is_true_of(result, self)

  count = idle_count(@flock, @throw)
  Forecast { count, advice: advise(count, @promise) }
}

fn advise(count: Size, promise: Promise) -> Advice {
  if count < promise { return :herd_in(promise - count) }
  if count > promise { :chase_out(count - promise) } else { :just_right }
}

// How many pips would land on top if the dog kept still.
fn idle_count(start: Flock, take throw: Throw) -> Size {
  claim left_alone(start, old throw) == result

  var flock = start
  while not throw.has_landed() {
    invariant left_alone(flock, throw) == left_alone(start, old throw)

    beat(edit flock, edit throw)
  }

  flock.count_on(throw.pose.top)
}

// All that happens to the flock in this throw's next beat. The pips slide once if it's the fourth
// of a second, and then flee once. The dog stays where it is.
pub spec fn has_had_a_beat(before: Flock, after: Flock, throw: Throw) -> Bool {
  after.dog == before.dog
    and if throw.beats_rested % 4 == 3 {
      any slid: Flock {
        slid.dog == before.dog
          and has_slid(before, slid, throw.pose, throw.lean())
          and has_fled(slid, after, throw.pose.bottom())
      }
    } else {
      has_fled(before, after, throw.pose.bottom())
    }
}

// Moves the pips and then the die on by one beat.
pub fn beat(edit flock: Flock, edit throw: Throw) {
  require not throw.has_landed()

  claim never panics
  claim felt_holds(old flock, flock, (old throw).pose.bottom())
  claim has_had_a_beat(old flock, flock, old throw) and is_one_beat_on(old throw, throw)

  if (throw.beats_rested + 1) % beats_per_slide == 0 { flock.slide(throw.pose, throw.lean()) }
  flock.flee(throw.pose)
  throw.beat()
}
