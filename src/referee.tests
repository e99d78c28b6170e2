// A slow, plain model of calls and points, written from the rules' words. It watches a game's pips
// and die, and takes nothing else from it.
import ./round { Round }

pub type Referee {
  pub readonly wanted: Int? = none,
  pub readonly high: Int = 0,
  calls: List<Bool> = [],  // Whether each of this streak's calls was met.
  banked_calls: Size = 0,  // How many of those were in kept throws.
  kept_throws: Int = 0,
}

pub fn Referee.new(dealt: Round) -> Referee { Referee { wanted: number_to_call(dealt) } }

// What's on the top face after keeping still for the rest of the stop, unless that's the last.
pub fn at_the_roll(take current: Round) -> Int? {
  if current.throw.rolls_done == current.throw.rolls.size { return none }
  face = current.throw.pose.top
  while current.throw.pose.top == face { round.beat(edit current.flock, edit current.throw) }
  current.flock.pips.count(cell => cell.face == face)
}

fn number_to_call(current: Round) -> Int? {
  still = try at_the_roll(current)
  [1, 2, 3].get(still) else (still - 1)
}

pub fn Referee.watch_beat(edit self, before: Round, after: Round) {
  count = after.flock.pips.count(cell => cell.face == before.throw.pose.top)
  if after.throw.pose != before.throw.pose {
    @calls.push(@wanted == count)
    @wanted = number_to_call(after)
  }

  if after.throw.has_landed() and not before.throw.has_landed() and count == after.promise {
    @kept_throws += 1
    @banked_calls = @calls.size
    @high = max(@high, @score())
  }
}

pub fn Referee.watch_deal(edit self, dealt: Round, is_new_die: Bool) {
  if is_new_die { self = Referee { high: @high } }
  @wanted = number_to_call(dealt)
}

// What the streak's first `count` calls put in the pot.
fn Referee.earned(self, count: Size) -> Int {
  rows = @calls[..count].split_where(was_met => not was_met)
  rows.sum(row => [0, 10, 30, 60, 100].get(row.size) else (50 * (row.size - 2)))
}

pub fn Referee.score(self) -> Int { @earned(@banked_calls) + 10 * @kept_throws }

pub fn Referee.at_stake(self) -> Int { @earned(@calls.size) - @earned(@banked_calls) }
