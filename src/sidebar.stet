// Draws what's coming: the promise, the forecast, the time that's left and the die's path along the
// table.
import extra/tui { Color, Frame, Style }
import ./call { Outcome }
import ./palette
import ./pose { Compass }
import ./round { Advice, Forecast, Promise, Round }
import ./throw { Throw }
import ./unfolding { Arrow, Square }

const columns = 27

// The table has room for the five resting places of the longest throw.
const table_rows = 10
const tile_columns = 5
const tile_rows = 2

// This row is left blank, for the `Record not saved` that `view.draw` may write over it.
pub const notice_row = 0

const promise_row = notice_row + 1
const time_row = promise_row + 5    // The promise has four lines, and then there's a gap.
const countdown_row = time_row + 2  // The time has the next event and the bar.
const table_row = countdown_row + 1
const rows = table_row + table_rows

pub fn draw(current: Round, forecast: Forecast, outcomes: [Outcome]) -> Frame {
  var frame = Frame.new((columns, rows))
  draw_promise(edit frame, promise_row, current, forecast)
  draw_time(edit frame, time_row, current.throw)
  draw_countdowns(edit frame, countdown_row, current.throw)
  frame.put_frame(0, table_row, draw_table(current.throw, outcomes))
  frame
}

table face_picture(number: Promise) -> [Str; 3] {
  1 => ["     ", "  ●  ", "     "]
  2 => ["    ●", "     ", "●    "]
  3 => ["    ●", "  ●  ", "●    "]
  4 => ["●   ●", "     ", "●   ●"]
  5 => ["●   ●", "  ●  ", "●   ●"]
  6 => ["●   ●", "●   ●", "●   ●"]
}

fn draw_promise(edit frame: Frame, row: Int, current: Round, forecast: Forecast) {
  pen = current.throw.landing().top
  tinted = Style { color: palette.ink, background: palette.tint(pen) }
  for at, line in face_picture(current.promise) { frame.put(0, row + at, " {line} ", tinted) }

  frame.put(9, row, "Promised: {current.promise}", palette.gold)
  frame.put(9, row + 1, "Now on {pen.name}: {current.flock.count_on(pen)}", Style {})
  frame.put(9, row + 2, "If you stay: {forecast.count}", Style {})
  (words, style) = wording(forecast.advice)
  frame.put(9, row + 3, words, style)
}

fn wording(advice: Advice) -> (Text, Style) {
  match advice {
    :herd_in(more) => ("Herd {more} in", palette.bad)
    :chase_out(fewer) => ("Chase {fewer} out", palette.bad)
    :just_right => ("Just right!", palette.good)
  }
}

table arrow_for(way: Compass) -> Arrow {
  :north => :up
  :east  => :right
  :south => :down
  :west  => :left
}

// A bar that fills until the landing, with an arrow where each roll comes.
fn draw_time(edit frame: Frame, row: Int, throw: Throw) {
  frame.put(0, row, next_event(throw), if throw.lean() is none { Style {} } else { palette.gold })
  frame.put(0, row + 1, "─".repeat(columns), Style { dim: true })
  frame.put(
    0,
    row + 1,
    "━".repeat(columns * throw.beats_done() / throw.total_beats()),
    palette.gold,
  )
  for at, way in throw.rolls {
    column = columns * (at + 1) / (throw.rolls.size + 1)
    frame.put(column, row + 1, arrow_for(way).symbol, Style { bold: true })
  }
}

// Each has the color of what it times, the call or the promise.
fn draw_countdowns(edit frame: Frame, row: Int, throw: Throw) {
  if throw.seconds_to_roll() is some(seconds) {
    frame.put(0, row, "Rolls in {seconds}s", palette.called)
  }

  if throw.seconds_to_landing() is some(seconds) {
    frame.put(15, row, "Lands in {seconds}s", palette.gold)
  }
}

fn next_event(throw: Throw) -> Text {
  if throw.has_landed() { return "Landed" }
  if throw.lean() is some(way) { return "Tipping {way.name}!" }
  if throw.rolls.get(throw.rolls_done) is some(way) {
    "Next roll: {way.name}"
  } else {
    "Settling to land…"
  }
}

table outcome_mark(outcome: Outcome) -> (Str, Color) {
  :met    => ("✓", palette.good_chalk)
  :missed => ("✗", palette.bad_chalk)
}

// The table from above. Each tile is a place where the die rests, named for the face then on top.
fn draw_table(throw: Throw, outcomes: [Outcome]) -> Frame {
  var frame = Frame.new((columns, table_rows))
  for row in 0..table_rows {
    frame.put(0, row, " ".repeat(columns), Style { background: palette.felt })
  }

  var end = Square { column: 0, row: 0 }
  var path: List<Square> = [end]
  for way in throw.rolls {
    end = end.moved(arrow_for(way), 1)
    path.push(end)
  }

  // A throw never doubles back, so centering its two ends centers all of it.
  left = (columns - (end.column + 1) * tile_columns) / 2
  top = (table_rows - (end.row + 1) * tile_rows) / 2
  for stop, place in path {
    (column, row) = (left + place.column * tile_columns, top + place.row * tile_rows)
    draw_tile(edit frame, column, row, throw, stop)
    if outcomes.get(stop) is some(outcome) {
      (mark, color) = outcome_mark(outcome)
      frame.put(column + 1, row + 1, mark, Style { color, background: palette.felt, bold: true })
    }
  }

  frame
}

fn draw_tile(edit frame: Frame, column: Int, row: Int, throw: Throw, stop: Size) {
  face = throw.preview(stop).top
  style = if stop < throw.rolls_done {
    Style { color: palette.faint_ink, background: palette.felt }
  } else {
    Style { color: palette.ink, background: palette.tint(face) }
  }

  onward = if throw.rolls.get(stop) is some(way) { arrow_for(way).symbol } else { "★" }
  frame.put(column, row, " {face.name}".pad_end(tile_columns), style)
  if stop == throw.rolls_done {
    frame.put(column, row + 1, "[ {onward} ]", palette.dog)
  } else {
    frame.put(column, row + 1, "  {onward}  ", style)
  }
}
