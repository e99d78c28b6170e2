// What happens if the dog keeps still. The claims on deals, forecasts and calls rest on this.
part of round

// How many pips will land on top if the game's own beats are all that happens from here on. It's
// none only if one of those beats would panic.
pub spec fn left_alone(flock: Flock, throw: Throw) -> Int? {
  decreases (throw.rolls.size - throw.rolls_done, throw.rest_beats - throw.beats_rested)

  if throw.has_landed() { return flock.pips.count(cell => cell.face == throw.pose.top) }
  (next_flock, next_throw) = try after_beat(flock, throw)
  left_alone(next_flock, next_throw)
}

// A claim can't call a function that edits its arguments.
pub fn after_beat(take flock: Flock, take throw: Throw) -> (Flock, Throw)? {
  require not throw.has_landed()

  beat(edit flock, edit throw)
  (flock, throw)
}
