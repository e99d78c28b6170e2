// What it means for a deal to be fair. These are the rules in NOTES.md, in its own units.
part of round

spec data Terms { rolls: Int, seconds: Int, reach: Int }

spec fn terms(streak: Int) -> Terms {
  if streak >= 15 { return Terms { rolls: 4, seconds: 15, reach: 3 } }
  if streak >= 10 { return Terms { rolls: 4, seconds: 20, reach: 3 } }
  if streak >= 6 { return Terms { rolls: 3, seconds: 20, reach: 2 } }
  if streak >= 3 { return Terms { rolls: 2, seconds: 21, reach: 2 } }
  if streak >= 1 { return Terms { rolls: 2, seconds: 24, reach: 1 } }
  Terms { rolls: 1, seconds: 24, reach: 1 }
}

spec fn doubles_back(rolls: [Compass]) -> Bool {
  (rolls.has(:north) and rolls.has(:south)) or (rolls.has(:east) and rolls.has(:west))
}

spec fn is_fair_throw(throw: Throw, streak: Int) -> Bool {
  throw.rolls.size == terms(streak).rolls
    and (terms(streak).rolls + 1) * throw.rest_beats == 4 * terms(streak).seconds
    and not doubles_back(throw.rolls)
}

// `idle` is what would land if the dog kept still.
spec fn is_fair_promise(promise: Int, idle: Int, reach: Int) -> Bool {
  if idle > 6 + reach { promise == 6 } else { 1 <= (promise - idle).abs() <= reach }
}

// However the die is thrown, too many pips would land for any promise to be in reach.
spec fn is_crowded_every_way(flock: Flock, pose: Pose, streak: Int) -> Bool {
  every throw: Throw {
    if is_fresh(throw, pose) and is_fair_throw(throw, streak) {
      left_alone(flock, throw) is some(idle) and idle > 6 + terms(streak).reach
    }
  }
}

pub spec fn is_fair(round: Round, streak: Int) -> Bool {
  is_fair_throw(round.throw, streak)
    and left_alone(round.flock, round.throw) is some(idle)
    and is_fair_promise(round.promise, idle, terms(streak).reach)
    and ((round.promise - idle).abs() <= terms(streak).reach
      or is_crowded_every_way(round.flock, round.throw.pose, streak))
}
