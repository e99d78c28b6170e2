// Pips on the Move: reads the options, and runs the game on the terminal until the player quits.
import cli
import io
import screen_io { ScreenIo }
import settings
import terminal
import extra/term_ui as ui
import ./game { Game }
import ./keeper { Keeper, Place }
import ./keyboard
import ./metronome { Metronome }
import ./palette { Colors, Supported }
import ./record
import ./tally { HeadStart }
import ./view

// Nothing else writes a file, so nothing can lower a saved record.
claim never uses files except [files.read, record.save]

// Herd the spots of a tumbling die, so that the promised number is on top when it lands.
data Options is cli.Cli {
  seed: u64?,  // get the same deals for the same play, as practice unless there's a --record
  record: cli.File?,  // keep the best streak and highest score here, and not in ~/.pips-record
  streak: HeadStart = 0,  // start each new die at this streak
}

type App { playing: Game, keeper: Keeper, metronome: Metronome = Metronome.new() }

// One pass of the view, with a save if the die lands in it.
fn App.show(edit self) {
  was_in_play = not @playing.round.throw.has_landed()
  view.show(edit @playing, edit @metronome, @keeper.is_unsaved)

  // A record grows only at a landing, when the clock has stopped, so the screen can wait for the
  // save. It then never shows a record that a kill would lose.
  if was_in_play and @playing.round.throw.has_landed() { @save() }
}

fn App.save(edit self) { @keeper.keep(@playing.tally.record) }

// Runs the view until the player or a signal ends it, and gives a failed save its last try.
fn play(edit app: App) -> ui.Ending {
  colors = Supported { level: ScreenIo.palette() }
  ending = keyboard.run(
    edit app,
    ui.Options { uses_mouse: false },
    (edit draft, edit provider) => with ui.View = edit provider, Colors = colors { draft.show() },
  )

  // The keys are still raw here, so a second Ctrl-C can't cut this last try short.
  as_cleanup(() => app.save())
  ending
}

// How long the program has to finish after a signal such as SIGTERM.
const time_to_stop = 5s

// Takes over the terminal while the game is played, and then puts it back.
fn run_on_screen(edit app: App) -> ui.Ending {
  (ending, received) =
    terminal.full_screen(time_to_stop, screen => with ScreenIo = screen.io() { play(edit app) })

  // If a signal stopped the program, it exits by that signal once main has returned.
  if received is some(signal) { Signals.exit_with_signal(signal) }
  ending
}

fn record_place(options: Options) -> Place {
  if options.record is some(file) { return :file(file.path()) }
  if options.seed is not none { return :practice }
  at_home = settings.path("HOME/.pips-record") catch _ { none }
  if at_home is some(path) { :file(path) } else { :homeless }
}

pub fn main() -> u8 {
  options = cli.read<Options>("pips") catch e { return cli.report(e) }
  opened = Keeper.open(record_place(options))
  seed = options.seed else Random.bytes(8).load_le64(0)
  var app = App { playing: Game.new(seed, opened.saved, options.streak), keeper: opened }
  ending = run_on_screen(edit app) catch e {
    return io.report(1, "pips: can't use the terminal: {e}")
  }

  match ending {
    :quit => 0
    :interrupted => 130  // as a shell reports Ctrl-C
  }
}
