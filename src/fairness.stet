// What it means for a deal to be fair. These are the rules in NOTES.md, in its own units.
part of round

spec data Terms { rolls: Int, seconds: Int, reach: Int }

spec fn terms(streak: Int) -> Terms {
  if streak >= 15 { return Terms { rolls: 4, seconds: 15, reach: 3 } }
  if streak >= 10 { return Terms { rolls: 4, seconds: 20, reach: 3 } }
  if streak >= 6 { return Terms { rolls: 3, seconds: 20, reach: 2 } }
  if streak >= 3 { return Terms { rolls: 2, seconds: 21, reach: 2 } }
  if streak >= 1 { return Terms { rolls: 2, seconds: 24, reach: 1 } }
  Terms { rolls: 1, seconds: 24, reach: 1 }
}

spec fn doubles_back(rolls: [Compass]) -> Bool {
  (rolls.has(:north) and rolls.has(:south)) or (rolls.has(:east) and rolls.has(:west))
}

spec fn is_fair_throw(throw: Throw, streak: Int) -> Bool {
  throw.rolls.size == terms(streak).rolls
    and (terms(streak).rolls + 1) * throw.rest_beats == 4 * terms(streak).seconds
    and not doubles_back(throw.rolls)
}

pub spec fn is_fair(round: Round, streak: Int) -> Bool { is_fair_throw(round.throw, streak) }
