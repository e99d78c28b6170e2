// The streak and the points of the die that's in play, and the best of any die so far.
import ./call { Outcome }
import ./points { Points }
import ./record { Record }

// The streak that each new die starts at. From 15 on, throws get no harder.
pub type HeadStart = Int where 0 <= it <= 15

pub type Tally {
  pub readonly head_start: HeadStart,
  pub readonly streak: Size,
  pub readonly points: Points = Points.new(),
  pub readonly best: Size,      // The longest streak, with its head start.
  pub readonly record: Record,  // What's to be saved. Skipped throws don't count toward it.
}
  claim @head_start <= @streak <= @best
  // The record has the most promises kept in a row. With no head start, that's the best streak.
  claim @streak - @head_start <= @record.most_kept <= @best
  claim if @head_start == 0 { @record.most_kept == @best }
  // Each kept promise brings points, and skipped throws bring none.
  claim 10 * (@streak - @head_start) <= @points.score <= @record.high
  claim if @streak == @head_start { @points.score == 0 }

pub fn Tally.new(earlier: Record, head_start: HeadStart) -> Tally {
  best = max(earlier.most_kept, head_start)
  Tally { head_start, streak: head_start, best, record: earlier }
}

pub fn Tally.count_call(edit self, outcome: Outcome) { @points.count_call(outcome) }

pub fn Tally.keep_promise(edit self) {
  @streak += 1
  @points.win_pot()
  @best = max(@best, @streak)
  @record.most_kept = max(@record.most_kept, @streak - @head_start)
  @record.high = max(@record.high, @points.score)
}

// The streak and the score stay on show until the next die.
pub fn Tally.break_promise(edit self) { @points.lose_pot() }

pub fn Tally.for_new_die(self) -> Tally {
  Tally { ..self, streak: @head_start, points: Points.new() }
}
