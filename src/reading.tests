// Helpers for tests that read what was drawn.
import colors { ColorSupport }
import random
import extra/tui { Frame, Run, Style }
import ./cube { Cell, Course, Face }
import ./flock { Flock }
import ./pose { Pose }
import ./round { Round }
import ./sheepdog { wander }
import ./unfolding { square }

pub data Glyph { char: Char, style: Style }

// Every character of the frame with its colors, by row and then by column.
pub fn glyphs(frame: Frame) -> List<List<Glyph>> {
  blank = Glyph { char: ' ', style: Style {} }
  var rows = frame.runs().map(runs => runs.flat_map(run => run.text.char_list()
    .map(char => Glyph { char, style: run.style })))
  rows.grow_to(frame.rows, [])
  for edit row in rows { row.grow_to(frame.columns, blank) }
  rows
}

pub fn text_of(shown: [Glyph]) -> Text { shown.map(glyph => "{glyph.char}").join("") }

// What a terminal with these colors is sent. The library sends the nearest color that the terminal
// has, so two may come out as one.
pub fn as_sent(shown: [Glyph], support: ColorSupport) -> Text {
  tui.format_runs(shown.map(glyph => Run { text: "{glyph.char}", style: glyph.style }), support)
}

// A round of any difficulty, stopped at any beat, in which the dog has roamed the die.
pub fn round_in_play(seed: u32, pose: Pose) -> Round {
  var rng = random.new(seed)
  streak = rng.below(20)
  var current = round.deal(edit rng, Flock.new(), pose, streak)
  for _ in 0..rng.below(current.throw.total_beats() + 1) {
    round.beat(edit current.flock, edit current.throw)
    current.flock.walk_dog(wander(edit rng, current.flock.dog, momentum: 0.5))
  }

  current
}

// Which way a step along this face goes on the screen, counting clockwise from 0 for up.
pub fn way_on_screen(landing: Pose, face: Face, toward: Face) -> Int {
  start = Course { cell: Cell { face, x: 0, y: 0 }, toward }
  (from, to) = (square(landing, start.cell), square(landing, start.next().cell))
  [(0, -1), (1, 0), (0, 1), (-1, 0)].find((to.column - from.column, to.row - from.row))
    else panic("that isn't one square away")
}

// Whether each phrase is on the screen as whole words, so that "Pot 10" isn't found in "Pot 100".
pub fn has_phrases(screen: Str, phrases: [Text]) -> Bool {
  spaced = " {screen.replace("\n", " ").replace("»", " ").replace("«", " ")} "
  phrases.all(phrase => spaced.contains(" {phrase} "))
}
