// Draws the call and the pot. They have their own place and color, so that a call isn't taken for
// the promise.
import extra/tui { Frame, Style }
import ./call { Call }
import ./palette
import ./points { Points }

const columns = 21
const rows = 4

pub fn draw(open: Call?, points: Points) -> Frame {
  var frame = Frame.new((columns, rows))
  if open is some(Call { face, wanted, at_roll }) {
    frame.put(1, 0, "Optional bonus: +{points.call_worth()}", Style {})
    frame.put(0, 1, "»Call: {wanted} on {face.name}«", palette.called)
    if at_roll == wanted {
      frame.put(1, 2, "At the roll: {at_roll} ✓", palette.good)
    } else {
      frame.put(1, 2, "At the roll: {at_roll}", Style {})
    }
  }

  frame.put(1, 3, "Pot {points.pot}", Style { bold: true })
  frame
}

test "a call of two digits fits, and so does its tick" {
  expect draw(Call { face: :plum, wanted: 20, at_roll: 20 }, Points.new()).text().lines()
    == [" Optional bonus: +10", "»Call: 20 on plum«", " At the roll: 20 ✓", " Pot 0"]
}

test "the last stop shows only the pot" { expect draw(none, Points.new()).text().trim() == "Pot 0" }
