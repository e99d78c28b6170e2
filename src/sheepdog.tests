// A player for tests, which tries random walks until one keeps the promise.
import random
import ./cube { Face, neighbors }
import ./game { Game }
import ./round

// A step for each beat of the round. Trials are on the bare round, since a Game looks ahead at
// every step.
pub fn winning_walk(start: Game) -> List<Face> {
  var rng = random.new(0)
  for _ in 0..20_000 {
    var trial = copy start.round, walk = List<Face>()
    while not trial.throw.has_landed() {
      dog = trial.flock.dog
      toward = if rng.chance(0.4) { dog.toward } else { neighbors(dog.cell.face)[rng.below(4)] }
      trial.flock.walk_dog(toward)
      round.beat(edit trial.flock, edit trial.throw)
      walk.push(toward)
    }

    if trial.flock.count_on(trial.throw.pose.top) == trial.promise { return walk }
  }

  panic("no walk was found after a streak of {start.streak}")
}

pub fn play_round(edit current: Game) {
  for toward in winning_walk(current) {
    current.walk_dog(toward)
    current.beat()
  }
}
