// One trip of the die along the table, from a pause to the next landing.
//
// Time is counted in beats. The die rests for a while before each roll, and rests once more after
// the last one before it counts as landed.
import ./pose { Compass, Pose }

pub const beats_per_second = 4

// The die leans into a roll for the last few beats before it.
const lean_beats = 8

pub type Throw {
  pub readonly start: Pose,
  pub readonly rolls: List<Compass>,
  pub readonly rest_beats: Size,
  pub readonly pose: Pose,
  pub readonly rolls_done: Size,
  pub readonly beats_rested: Size,
}
  claim @rolls_done <= @rolls.size and @beats_rested <= @rest_beats
  claim @rolls_done == @rolls.size or @beats_rested < @rest_beats
  // The die lies as the preview said that it would.
  claim @pose == after_rolls(@start, @rolls[..@rolls_done])

spec fn after_rolls(start: Pose, rolls: [Compass]) -> Pose {
  last = rolls.last() else return start
  after_rolls(start, rolls[..rolls.size - 1]).rolled(last)
}

// The die lies like this, and none of its time has passed.
pub spec fn is_fresh(throw: Throw, pose: Pose) -> Bool {
  throw.pose == pose and throw.rolls_done == 0 and throw.beats_rested == 0 and throw.rest_beats > 0
}

// It's the same throw, exactly one beat later.
pub spec fn is_one_beat_on(before: Throw, after: Throw) -> Bool {
  after.start == before.start
    and after.rolls == before.rolls
    and after.rest_beats == before.rest_beats
    and age(after) == age(before) + 1
}

spec fn age(throw: Throw) -> Int { throw.rolls_done * throw.rest_beats + throw.beats_rested }

pub fn Throw.new(start: Pose, take rolls: List<Compass>, rest_beats: Size) -> Throw {
  require rest_beats > 0

  claim result.start == start and result.rolls == rolls and result.rest_beats == rest_beats
  claim is_fresh(result, start)

  Throw { start, rolls, rest_beats, pose: start, rolls_done: 0, beats_rested: 0 }
}

// How the die lies after the first `count` rolls.
pub fn Throw.preview(self, count: Size) -> Pose {
  require count <= @rolls.size

  claim result == after_rolls(@start, @rolls[..count])

  var pose = @start
  for at in 0..count {
    invariant pose == after_rolls(@start, @rolls[..at])

    pose = pose.rolled(@rolls[at])
  }

  pose
}

pub fn Throw.landing(self) -> Pose {
  claim result == after_rolls(@start, @rolls)
  claim if @has_landed() { result == @pose }

  @preview(@rolls.size)
}

pub fn Throw.is_at_last_stop(self) -> Bool { @rolls_done == @rolls.size }

pub fn Throw.has_landed(self) -> Bool { @beats_rested == @rest_beats }

pub fn Throw.total_beats(self) -> Int { (@rolls.size + 1) * @rest_beats }

pub fn Throw.beats_done(self) -> Int { @rolls_done * @rest_beats + @beats_rested }

pub fn Throw.seconds_to_landing(self) -> Int? {
  claim (result is none) == @has_landed()
  claim if result is some(seconds) {
    rounds_up_to((@rolls.size + 1) * @rest_beats - age(self), seconds)
  }

  if @has_landed() { return none }
  (@total_beats() - @beats_done()).ceil_div(beats_per_second)
}

pub fn Throw.seconds_to_roll(self) -> Int? {
  claim (result is none) == (@rolls_done == @rolls.size)
  claim if result is some(seconds) {
    rounds_up_to((@rolls_done + 1) * @rest_beats - age(self), seconds)
  }

  if @is_at_last_stop() { return none }
  (@rest_beats - @beats_rested).ceil_div(beats_per_second)
}

spec fn rounds_up_to(beats: Int, seconds: Int) -> Bool { 4 * (seconds - 1) < beats <= 4 * seconds }

// The way that the die is leaning, if it's about to roll.
pub fn Throw.lean(self) -> Compass? {
  // It leans only toward its next roll, and for just the eight beats before that.
  claim {
    beats_to_roll = (@rolls_done + 1) * @rest_beats - age(self)
    if @rolls_done < @rolls.size and beats_to_roll <= 8 {
      result == @rolls[@rolls_done]
    } else {
      result is none
    }
  }

  if @rest_beats - @beats_rested <= lean_beats { @rolls.get(@rolls_done) } else { none }
}

pub fn Throw.beat(edit self) {
  require not @has_landed()

  claim @beats_done() == (old self).beats_done() + 1 and @total_beats() == (old self).total_beats()
  claim @has_landed() == (@beats_done() == @total_beats())
  claim is_one_beat_on(old self, self)

  if @beats_rested + 1 == @rest_beats and @rolls_done < @rolls.size {
    @pose = @pose.rolled(@rolls[@rolls_done])
    @rolls_done += 1
    @beats_rested = 0
  } else {
    @beats_rested += 1
  }
}
