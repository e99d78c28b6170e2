// A player for tests, which tries random walks until one keeps the promise.
import random
import ./cube { Face, neighbors }
import ./game { Game }

// A step for each beat of the round.
pub fn winning_walk(start: Game) -> List<Face> {
  var rng = random.new(0)
  for _ in 0..20_000 {
    var trial = copy start, walk = List<Face>()
    while not trial.round.throw.has_landed() {
      dog = trial.round.flock.dog
      toward = if rng.chance(0.4) { dog.toward } else { neighbors(dog.cell.face)[rng.below(4)] }
      trial.walk_dog(toward)
      trial.beat()
      walk.push(toward)
    }

    if trial.phase is :kept { return walk }
  }

  panic("no walk was found after a streak of {start.streak}")
}

pub fn play_round(edit current: Game) {
  for toward in winning_walk(current) {
    current.walk_dog(toward)
    current.beat()
  }
}
