// A player for tests, which tries random walks until one keeps the promise.
import random { Rng }
import ./cube { Course, Face, neighbors }
import ./game { Game }
import ./round

pub fn any_way(edit rng: Rng, dog: Course) -> Face { neighbors(dog.cell.face)[rng.below(4)] }

// The next step of a random walk. `momentum` is the chance that it just goes straight on.
pub fn wander(edit rng: Rng, dog: Course, momentum: F64) -> Face {
  if rng.chance(momentum) { dog.toward } else { any_way(edit rng, dog) }
}

// A step for each beat of the round. Trials are on the bare round, since a Game looks ahead at
// every step.
pub fn winning_walk(start: Game) -> List<Face> {
  var rng = random.new(0)
  for _ in 0..20_000 {
    var trial = copy start.round, walk = List<Face>()
    while not trial.throw.has_landed() {
      toward = wander(edit rng, trial.flock.dog, momentum: 0.4)
      trial.flock.walk_dog(toward)
      round.beat(edit trial.flock, edit trial.throw)
      walk.push(toward)
    }

    if trial.flock.count_on(trial.throw.pose.top) == trial.promise { return walk }
  }

  panic("no walk was found after a streak of {start.tally.streak}")
}

pub fn play_round(edit current: Game) {
  for toward in winning_walk(current) {
    current.walk_dog(toward)
    current.beat()
  }
}
