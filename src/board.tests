import ./cube { neighbors }
import ./flock { Flock }
import ./game { Game }
import ./pose { upright }
import ./throw { Throw }

test "an ordinary die, unfolded for one roll to the east" {
  current = Round { flock: Flock.new(), throw: Throw.new(upright, [:east], 20), promise: 4 }
  picture = """
                  sky╍╍╍╍╍╍╍
                 ╏← · ← · ← ╏
                 ╏· · · ● · ╏
                 ╏← · ● · ← ╏
                 ╏· ● · · · ╏
                 ╏← · ← · ← ╏
      plum FELT╍ ╔mint══════╗ snow TOP╍╍  rose╍╍╍╍╍╍
     ╏░░░░░░░░░░ ║← · ← · ← ║ · · · · ·   → · → · → ╏
     ╏░░○ ○ ○ ░░ ║· ● · ● · ║ · · · · ·   · ● · · · ╏
     ╏░░░░░░░░░░ ║← · ● · ← ║ · · ● · ·   → · → · → ╏
     ╏░░○ ○ ○ ░░ ║· ● · ● · ║ · @>· · ·   · · · ● · ╏
     ╏░░░░░░░░░░ ║← · ← · ← ║ · · · · ·   → · → · → ╏
      ╍╍╍╍╍╍╍╍╍╍ ╚══════════╝ ╍╍╍╍╍╍╍╍╍╍  ╍╍╍╍╍╍╍╍╍╍
                 ╏← · ← · ← ╏
                 ╏· ● · ● · ╏
                 ╏← · ← · ← ╏
                 ╏· ● · ● · ╏
                 ╏← · ← · ← ╏
                  sand╍╍╍╍╍╍
    """
  expect draw(current).text().trim_end() == picture
}

test "all twenty-one pips are drawn in their places, wherever the dog goes" (
  seed: u64,
  steps: [u8; 60],
) {
  var playing = Game.new(seed)
  for step in steps {
    playing.walk_dog(neighbors(playing.round.flock.dog.cell.face)[step % 4])
    playing.beat()
  }

  Round { flock, throw, .. } = playing.round
  picture = draw(playing.round).text()
  expect picture.count("●") + picture.count("○") == 21 and picture.count("@") == 1
  for cell in flock.pips {
    at = square(throw.landing(), cell)
    drawn = picture.lines()[at.row].char_list()[2 * at.column]
    expect drawn == if cell.face == throw.pose.bottom() { '○' } else { '●' }
  }
}
