// What the screen shows, and what each key does.
import extra/term_ui as ui
import extra/tui { Frame, Key, Style }
import ./board
import ./bonus
import ./game { Game }
import ./metronome { Metronome }
import ./palette
import ./sidebar
import ./tally { Tally }
import ./throw { beats_per_second }
import ./unfolding { Arrow, panel }

// Each press of Enter skips a second, for when the herding is done early.
const hurry_beats = beats_per_second

const screen_columns = 80
const screen_rows = 23
const body_row = 1  // The die and the sidebar start below the title.
const sidebar_column = board.columns + 2
const score_column = 23

// The call and the pot go in a corner that the unfolded die leaves empty, beside its path.
const bonus_column = 29
const bonus_row = 15

table keys_for(arrow: Arrow) -> [Key; 3] {
  :up    => [:up, :char('w'), :char('k')]
  :right => [:right, :char('d'), :char('l')]
  :down  => [:down, :char('s'), :char('j')]
  :left  => [:left, :char('a'), :char('h')]
}

// A letter counts in either case, since Caps Lock may be on.
fn is_typed(key: Key) -> Bool {
  ui.is_pressed(key) or (key is :char(letter) and ui.is_pressed(:char(letter.upper_ascii())))
}

pub fn show(edit playing: Game, edit metronome: Metronome, is_unsaved: Bool) {
  if is_typed(:char('q')) { ui.quit() }
  ui.with_size((columns, rows) => {
    // The game stands still while it can't be seen.
    is_visible = columns >= screen_columns and rows >= screen_rows
    if is_visible { handle_keys(edit playing) }

    // Each round starts with a whole beat.
    if playing.round.throw.has_landed() { metronome = Metronome.new() }
    if metronome.tick(is_running: is_visible and playing.phase is :rolling) { playing.beat() }

    if not is_visible {
      ui.text("Make the terminal at least {screen_columns} by {screen_rows}, or press q to quit.")
      return
    }

    ui.canvas((edit frame) => {
      frame.put_frame(
        (columns - screen_columns) / 2,
        (rows - screen_rows) / 2,
        draw(playing, is_unsaved),
      )
    })
  })
}

fn handle_keys(edit playing: Game) {
  for arrow in Arrow.all {
    if keys_for(arrow).any(is_typed) {
      home = panel(playing.round.throw.landing(), playing.round.flock.dog.cell.face)
      playing.walk_dog(home.toward(arrow))
    }
  }

  if ui.is_pressed(:char(' ')) {
    match playing.phase {
      :waiting | :rolling => playing.toggle_pause()
      :kept => playing.next_round()
      :broken => playing.restart()
    }
  }

  if ui.is_pressed(:enter) {
    for _ in 0..hurry_beats { playing.beat() }
  }
}

fn draw(playing: Game, is_unsaved: Bool) -> Frame {
  Tally { streak, points, best, record, .. } = playing.tally
  var frame = Frame.new((screen_columns, screen_rows))
  frame.put_frame(0, body_row, board.draw(playing.round))
  frame.put_frame(bonus_column, bonus_row, bonus.draw(playing.call, points))
  frame.put_frame(
    sidebar_column,
    body_row,
    sidebar.draw(playing.round, playing.forecast, playing.outcomes),
  )
  frame.put(2, 0, "PIPS ON THE MOVE", palette.gold)
  bold = Style { bold: true }
  frame.put(score_column, 0, "Score {points.score}   High {record.high}", bold)
  frame.put(sidebar_column, 0, "Streak {streak}   Best {best}", bold)
  if is_unsaved {
    frame.put(sidebar_column, body_row + sidebar.notice_row, "Record not saved", palette.bad)
  }

  (message, style) = status(playing)
  if playing.round.throw.has_landed() {
    fate = if playing.phase is :kept { "won" } else { "lost" }
    frame.put(2, screen_rows - 3, "{points.settled} points {fate}.", style)
  }

  frame.put(2, screen_rows - 2, message, style)
  frame.put(
    2,
    screen_rows - 1,
    "arrows, wasd or hjkl: run   enter: hurry   space: pause or go on   q: quit",
    Style { dim: true },
  )
  frame
}

fn status(playing: Game) -> (Text, Style) {
  promise = playing.round.promise
  pen = playing.round.throw.landing().top
  count = playing.round.flock.count_on(pen)
  streak = playing.tally.streak
  goal = "Have exactly {promise} on {pen.name} when the die lands."
  match playing.phase {
    :waiting if playing.round.throw.beats_done() == 0 =>
      ("{goal} Move to start.", Style { bold: true })
    :waiting => ("Paused. Move or press space to go on.", Style { bold: true })
    :rolling => (goal, Style {})
    :kept =>
      ("{count} on top, as promised. Good dog! Press space for the next throw.", palette.good)
    :broken => (
      "{count} on top, not {promise}. The streak ends at {streak}. Press space for a new die.",
      palette.bad,
    )
  }
}
