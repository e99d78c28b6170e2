// A sitting: rounds one after another, their calls and verdicts, the streak and the points. It
// knows nothing about the screen or the clock.
import random { Rng }
import ./call { Call, Outcome, is_current, is_newly_made }
import ./cube { Course, Face }
import ./flock { Flock, dog_after_step, felt_holds }
import ./points { Points }
import ./pose { Pose, upright }
import ./record { Record }
import ./round { Forecast, Round, has_had_a_beat, is_fair, is_true_of, left_alone }
import ./tally { HeadStart, Tally }
import ./throw { is_fresh, is_one_beat_on }

// A round waits until the player is ready, and again while it's paused. When it lands, its promise
// is either kept or broken.
pub type Phase = waiting | rolling | kept | broken

pub type Game {
  pub readonly round: Round,
  pub readonly forecast: Forecast,  // Looking ahead at each draw would slow the keys.
  pub readonly call: Call?,
  pub readonly outcomes: List<Outcome> = [],  // One for each stop that this throw has left.
  pub readonly phase: Phase = :waiting,
  pub readonly tally: Tally,
  rng: Rng,
}
  // ## What moves
  // Within a streak, only a beat moves the pips or the die, and only a step moves the dog.
  claim every method except [beat, restart] { @round.flock.pips == old @round.flock.pips }
  claim every method except [beat, next_round, restart] { @round.throw == old @round.throw }
  claim every method except [walk_dog, restart] { @round.flock.dog == old @round.flock.dog }
  // Only a new die frees the pips that are against the felt.
  claim every method except [restart] {
    felt_holds(old @round.flock, @round.flock, (old @round.throw.pose).bottom())
  }

  // ## The verdict
  // There's a verdict exactly when the die has landed, and only the pips on top decide it.
  claim (@phase is :kept | :broken) == @round.throw.has_landed()
  claim if @phase is :kept { pips_on_top(@round) == @round.promise }
  claim if @phase is :broken { pips_on_top(@round) != @round.promise }
  // The preview and the promise don't change during a round, and nor does its verdict.
  claim every method except [next_round, restart] {
    @round.promise == old @round.promise
      and @round.throw.start == old @round.throw.start
      and @round.throw.rolls == old @round.throw.rolls
      and (not (old @round.throw).has_landed() or @phase == old @phase)
  }

  // ## The forecast
  // The forecast is never stale. In a round only a step changes it, and in the end it comes true.
  claim is_true_of(@forecast, @round)
  claim every method except [walk_dog, next_round, restart] { @forecast == old @forecast }
  claim if @round.throw.has_landed() { pips_on_top(@round) == @forecast.count }
  // Unless the dog moves, a round that's heading for a wrong landing stays that way. Each is dealt
  // heading for one, so a dog that keeps still never keeps a promise.
  claim every method {
    if @round.flock.dog == old @round.flock.dog and needs_herding(old @round) {
      needs_herding(@round) and @phase is not :kept
    }
  }

  // ## The call
  // The call is never stale, and each roll judges one.
  claim is_current(@call, @round) and @outcomes.size == @round.throw.rolls_done
  claim every method except [beat, next_round, restart] {
    @call?.wanted == (old @call)?.wanted and @outcomes == old @outcomes
  }
  // Unless the dog moves, a call that's heading for a miss stays that way, and is missed. Each is
  // made heading for one, so a dog that keeps still never meets a call.
  claim every method {
    if @round.flock.dog == old @round.flock.dog and not is_on_course(old @call) {
      not is_on_course(@call) and calls_met(@outcomes) <= calls_met(old @outcomes)
    }
  }

  // ## The streak
  // The streak grows by one for each promise that's kept, and for nothing else.
  claim every method except [restart] {
    @tally.streak == old @tally.streak + if is_win(old @phase, @phase) { 1 } else { 0 }
  }
  claim every method { @tally.head_start == old @tally.head_start }
  claim every method { @tally.best == max(old @tally.best, @tally.streak) }

  // ## The points
  // The score grows by the pot and 10 more for each kept promise, and for nothing else.
  claim every method except [restart] {
    before = old @tally.points
    @tally.points.score
      == before.score + if is_win(old @phase, @phase) { before.pot + 10 } else { 0 }
  }
  claim every method except [beat, restart] { @tally.points == old @tally.points }
  // No points come from nowhere or linger from an earlier throw, so none can be won twice.
  claim if @round.throw.has_landed() {
    @tally.points.pot == 0
  } else {
    10 * calls_met(@outcomes) <= @tally.points.pot <= 50 * calls_met(@outcomes)
  }

  // ## The record
  // The record rises to the most promises kept in a row, and to the highest score.
  claim every method {
    @tally.record.most_kept == max(old @tally.record.most_kept, @tally.streak - @tally.head_start)
  }
  claim every method {
    @tally.record.high == max(old @tally.record.high, @tally.points.score)
  }
  // No record comes for free. It takes a kept promise to change one, and its streak never jumps.
  claim every method {
    if is_win(old @phase, @phase) {
      @tally.record.most_kept <= old @tally.record.most_kept + 1
    } else {
      @tally.record == old @tally.record
    }
  }

spec fn is_win(before: Phase, after: Phase) -> Bool { before != :kept and after == :kept }

spec fn is_on_course(open: Call?) -> Bool { open is some(made) and made.at_roll == made.wanted }

spec fn calls_met(outcomes: [Outcome]) -> Int { outcomes.count(outcome => outcome is :met) }

spec fn pips_on_top(current: Round) -> Int {
  current.flock.pips.count(cell => cell.face == current.throw.pose.top)
}

spec fn needs_herding(current: Round) -> Bool {
  left_alone(current.flock, current.throw) is some(count) and count != current.promise
}

spec fn is_new_round(game: Game, flock: Flock, pose: Pose) -> Bool {
  game.phase is :waiting
    and game.round.flock == flock
    and is_fresh(game.round.throw, pose)
    and is_fair(game.round, game.tally.streak)
    and needs_herding(game.round)
    and is_newly_made(game.call)
}

spec fn is_new_streak(game: Game) -> Bool {
  game.tally.streak == game.tally.head_start
    and game.tally.points == Points.new()
    and is_new_round(game, Flock.new(), upright)
}

pub fn Game.new(seed: u64, earlier: Record = record.blank, head_start: HeadStart = 0) -> Game {
  claim result.tally.head_start == head_start and is_new_streak(result)
  claim result.tally.best == max(earlier.most_kept, head_start) and result.tally.record == earlier

  deal(random.new(seed), Flock.new(), upright, Tally.new(earlier, head_start))
}

// A game that's waiting to start a fresh throw, which is as hard as the tally's streak says.
fn deal(take rng: Rng, flock: Flock, pose: Pose, tally: Tally) -> Game {
  proved require tally.points.pot == 0

  claim is_new_round(result, flock, pose) and result.tally == tally

  dealt = round.deal(edit rng, flock, pose, tally.streak)
  Game { round: dealt, forecast: dealt.forecast(), call: call.make(dealt), tally, rng }
}

// A step also sets a waiting die rolling.
pub fn Game.walk_dog(edit self, toward: Face) {
  require @round.flock.dog.cell.face.borders(toward)

  claim if old @phase is :waiting | :rolling {
    turned = Course { cell: old @round.flock.dog.cell, toward }
    @phase is :rolling and @round.flock.dog == dog_after_step(old @round.flock, turned)
  } else {
    @round == old @round
  }

  if @round.throw.has_landed() { return }
  @phase = :rolling
  @round.flock.walk_dog(toward)
  @forecast = @round.forecast()
  if edit @call is some(open) {
    open.at_roll = call.count_at_roll(@round.flock, @round.throw)
  }
}

pub fn Game.toggle_pause(edit self) {
  claim if old @phase is :waiting { @phase is :rolling }
  claim if old @phase is :rolling { @phase is :waiting }

  match @phase {
    :waiting => @phase = :rolling
    :rolling => @phase = :waiting
    :kept | :broken => {}
  }
}

// Lets one beat of time pass, and judges the call or the landing if its time has come.
pub fn Game.beat(edit self) {
  claim if old @phase is :rolling {
    has_had_a_beat(old @round.flock, @round.flock, old @round.throw)
      and is_one_beat_on(old @round.throw, @round.throw)
      and @phase is not :waiting
  } else {
    @round == old @round and @phase == old @phase
  }

  // A roll judges the call by the pips that are then on its face, which are as many as was
  // foreseen.
  claim if @round.throw.rolls_done == old @round.throw.rolls_done {
    @call == old @call and @outcomes == old @outcomes
  } else {
    count = @round.flock.pips.count(cell => cell.face == old @round.throw.pose.top)
    old @call is some(judged)
      and count == judged.at_roll
      and @outcomes == old @outcomes + [if count == judged.wanted { Outcome.met } else { :missed }]
      and is_newly_made(@call)
  }

  // Only a call or a landing changes the points.
  claim {
    before = old @tally.points
    if @outcomes == old @outcomes + [Outcome.met] {
      @tally.points.row == before.row + 1 and @tally.points.pot == before.pot + before.call_worth()
    } else if @outcomes == old @outcomes + [Outcome.missed] {
      @tally.points.row == 0 and @tally.points.pot == before.pot
    } else if @phase != old @phase {
      @tally.points.row == before.row
        and @tally.points.settled == before.pot + if @phase is :kept { 10 } else { 0 }
    } else {
      @tally.points == before
    }
  }

  if @phase is not :rolling { return }
  rolls_before = @round.throw.rolls_done
  round.beat(edit @round.flock, edit @round.throw)
  if @round.throw.rolls_done > rolls_before and @call is some(due) {
    judge_call(due, @round.flock, edit @outcomes, edit @tally)
    @call = call.make(@round)
  }

  if @round.throw.has_landed() { @phase = judge_landing(@round, edit @tally) }
}

// These two take fields, since a Game doesn't meet its claims in the middle of a beat.
fn judge_call(due: Call, flock: Flock, edit outcomes: List<Outcome>, edit tally: Tally) {
  outcome = due.judge(flock)
  outcomes.push(outcome)
  tally.count_call(outcome)
}

fn judge_landing(landed: Round, edit tally: Tally) -> Phase {
  if landed.flock.count_on(landed.throw.pose.top) == landed.promise {
    tally.keep_promise()
    :kept
  } else {
    tally.break_promise()
    :broken
  }
}

// The next throw starts with the die, the pips and the dog just as they landed.
pub fn Game.next_round(edit self) {
  proved require @phase is :kept

  claim is_new_round(self, old @round.flock, old @round.throw.pose)

  self = deal(@rng, @round.flock, @round.throw.pose, @tally)
}

// Starts a new streak with an ordinary die.
pub fn Game.restart(edit self) {
  proved require @phase is :broken

  claim is_new_streak(self) and @tally.best == old @tally.best

  self = deal(@rng, Flock.new(), upright, @tally.for_new_die())
}
