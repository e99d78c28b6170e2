// A call: the number that's wanted on a stop's top face as the die rolls off it.
import ./cube { Face }
import ./flock { Flock }
import ./round { Round, after_beat }
import ./throw { Throw }

// `at_roll` is how many will be on the face at the roll if the dog keeps still.
pub data Call { face: Face, wanted: Size, at_roll: Size }

pub type Outcome = met | missed

// How many pips will be on the top face as the die rolls off it, if the game's own beats are all
// that happens from here on. It's none at the last stop, or if one of those beats would panic.
spec fn left_until_roll(flock: Flock, throw: Throw) -> Int? {
  decreases throw.rest_beats - throw.beats_rested

  if throw.rolls_done == throw.rolls.size { return none }
  (next_flock, next_throw) = try after_beat(flock, throw)
  if next_throw.rolls_done == throw.rolls_done { return left_until_roll(next_flock, next_throw) }
  next_flock.pips.count(cell => cell.face == throw.pose.top)
}

// Every stop but the last has a call, which is about its top face and looks ahead truly.
pub spec fn is_current(call: Call?, current: Round) -> Bool {
  open = call else return current.throw.rolls_done == current.throw.rolls.size
  current.throw.rolls_done < current.throw.rolls.size
    and open.face == current.throw.pose.top
    and left_until_roll(current.flock, current.throw) == open.at_roll
}

// Any call is one away from what keeping still would give: up from 2 or less, and otherwise down.
pub spec fn is_newly_made(call: Call?) -> Bool {
  open = call else return true
  open.wanted - open.at_roll == if open.at_roll <= 2 { 1 } else { -1 }
}

// The call for the stop that the die has just come to, unless that's the last.
pub fn make(current: Round) -> Call? {
  claim is_current(result, current) and is_newly_made(result)

  if current.throw.is_at_last_stop() { return none }
  at_roll = count_at_roll(current.flock, current.throw)
  wanted = if at_roll <= 2 { at_roll + 1 } else { at_roll - 1 }
  Call { face: current.throw.pose.top, wanted, at_roll }
}

// How many pips would be on the top face at the next roll if the dog kept still.
pub fn count_at_roll(start: Flock, from: Throw) -> Size {
  require not from.is_at_last_stop()

  claim left_until_roll(start, from) == result

  var flock = start, throw = copy from
  loop {
    invariant throw.rolls_done == from.rolls_done and throw.rolls == from.rolls
    invariant left_until_roll(flock, throw) == left_until_roll(start, from)

    round.beat(edit flock, edit throw)
    if throw.rolls_done != from.rolls_done { return flock.count_on(from.pose.top) }
  }
}

pub fn Call.judge(self, flock: Flock) -> Outcome {
  if flock.count_on(@face) == @wanted { :met } else { :missed }
}
