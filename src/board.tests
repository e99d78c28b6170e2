import colors { ColorSupport }
import ./call
import ./cube { Course, neighbors }
import ./flock { Flock }
import ./game { Game }
import ./palette { Colors, Supported }
import ./pose { Compass, upright }
import ./reading { Glyph, as_sent, glyphs, round_in_play, text_of, way_on_screen }
import ./throw { Throw }

fn drawn(current: Round, support: ColorSupport = :ansi256) -> Frame {
  with Colors = Supported { level: support } { draw(current) }
}

test "an ordinary die, unfolded for one roll to the east" {
  current = Round { flock: Flock.new(), throw: Throw.new(upright, [:east], 20), promise: 4 }
  picture = """
                  sky╍╍╍╍╍╍╍
                 ╏← · ← · ← ╏
                 ╏· · · ● · ╏
                 ╏← · ● · ← ╏
                 ╏· ● · · · ╏
                 ╏← · ← · ← ╏
      plum FELT╍ ╔mint══════╗ snow TOP╍╍  rose╍╍╍╍╍╍
     ╏░░░░░░░░░░ ║← · ← · ← ║»· · · · ·  «→ · → · → ╏
     ╏░░○ ○ ○ ░░ ║· ● · ● · ║»· ·:· · ·  «· ● · · · ╏
     ╏░░░░░░░░░░ ║← · ● · ← ║»· ·:● · ·  «→ · → · → ╏
     ╏░░○ ○ ○ ░░ ║· ● · ● ·:║»·:@>·:·:·  «· · · ● · ╏
     ╏░░░░░░░░░░ ║← · ← · ← ║»· ·:· · ·  «→ · → · → ╏
      ╍╍╍╍╍╍╍╍╍╍ ╚══════════╝ ╍╍╍╍╍╍╍╍╍╍  ╍╍╍╍╍╍╍╍╍╍
                 ╏← · ← · ← ╏
                 ╏· ● · ● ·:╏
                 ╏← · ← · ← ╏
                 ╏· ● · ● · ╏
                 ╏← · ← · ← ╏
                  sand╍╍╍╍╍╍
    """
  expect drawn(current).text().trim_end() == picture
}

test "all twenty-one pips are drawn in their places, wherever the dog goes" (
  seed: u64,
  steps: [u8; 60],
) {
  var playing = Game.new(seed)
  for step in steps {
    playing.walk_dog(neighbors(playing.round.flock.dog.cell.face)[step % 4])
    playing.beat()
  }

  Round { flock, throw, .. } = playing.round
  picture = drawn(playing.round).text()
  expect picture.count("●") + picture.count("○") == 21 and picture.count("@") == 1
  for cell in flock.pips {
    at = square(throw.landing(), cell)
    shown = picture.lines()[at.row].char_list()[2 * at.column]
    expect shown == if cell.face == throw.pose.bottom() { '○' } else { '●' }
  }
}

fn all_cells() -> List<Cell> {
  Face.all.flat_map(face => List.filled_by(25, at => Cell { face, x: at % 5 - 2, y: at / 5 - 2 }))
}

// The two characters of a square.
fn halves(picture: [List<Glyph>], at: Square) -> List<Glyph> {
  picture[at.row][2 * at.column..2 * at.column + 2]
}

test "the glare is yellow for two cells each way, and other cells have their face's color" (
  seed: u32,
  pose: Pose,
  support: ColorSupport,
) {
  current = round_in_play(seed, pose)
  Round { flock, throw, .. } = current
  picture = glyphs(drawn(current, support))
  near = neighbors(flock.dog.cell.face).map(toward => Course { ..flock.dog, toward }.next())
  for cell in all_cells() {
    is_in_sight = near.any(way => way.cell == cell or way.next().cell == cell)
    is_felt = cell.face == throw.pose.bottom()
    has_pip = flock.pips.has(cell)

    // A pinned pip isn't scared, so it isn't lit.
    var expected = if is_felt { palette.felt } else { palette.tint_for(cell.face, support) }
    if is_in_sight and not (is_felt and has_pip) { expected = :numbered(221) }
    if cell == flock.dog.cell { expected = palette.dog.background }

    shown = halves(picture, square(throw.landing(), cell))
    expect shown.all(half => half.style.background == expected and half.style.color != expected)

    is_scared = has_pip and is_in_sight and not is_felt
    expect (shown[1].char == '!') == is_scared
    expect (shown[0].style.color == palette.alarm) == is_scared
    expect (shown[0].char is '●' | '○') == has_pip
    expect shown.any(half => half.char == '@') == (cell == flock.dog.cell)
  }
}

test "the glare shows on sand with sixteen colors, and with none" {
  support = each(ColorSupport.ansi16, ColorSupport.no_color)
  var current = Round { flock: Flock.new(), throw: Throw.new(upright, [:east], 20), promise: 4 }
  at = square(
    current.throw.landing(),
    Course { ..current.flock.dog, toward: :sand }.next().next().cell,
  )
  lit = as_sent(halves(glyphs(drawn(current, support)), at), support)
  current.flock.walk_dog(:sky)
  expect lit != as_sent(halves(glyphs(drawn(current, support)), at), support)
}

test "on any terminal, no cell in the glare looks like one that's out of it" (
  seed: u32,
  pose: Pose,
  support: ColorSupport,
) {
  current = round_in_play(seed, pose)
  Round { flock, throw, .. } = current
  picture = glyphs(drawn(current, support))
  glare = flock.glare().map(away => away.cell)
  var lit = Set<Text>(), unlit = Set<Text>()
  for cell in all_cells() {
    is_pinned = cell.face == throw.pose.bottom() and flock.pips.has(cell)
    edit looks = if glare.has(cell) and not is_pinned { lit } else { unlit }
    looks.add(as_sent(halves(picture, square(throw.landing(), cell)), support))
  }

  expect not lit.has_any(unlit)
}

test "in every unfolding, just the cut edges are dashed, in the tint of the face that they lead to" {
  top = each(Face.all)
  support = each(ColorSupport.ansi16, ColorSupport.ansi256)
  throw = Throw.new(Pose { top, east: neighbors(top)[each(0..4)] }, [:east], 20)
  landing = throw.landing()
  picture = glyphs(drawn(Round { flock: Flock.new(), throw, promise: 1 }, support))
  var cuts = 0
  for face in Face.all {
    middle = Cell { face, x: 0, y: 0 }
    at = square(landing, middle)
    for arrow in Arrow.all {
      beyond = Course { cell: middle, toward: panel(landing, face).toward(arrow) }
        .next()
        .next()
        .next().cell
      is_cut = square(landing, beyond) != at.moved(arrow, 4)
      if is_cut { cuts += 1 }

      along = Arrow.all[(Int(arrow) + 1) % 4]
      gutter =
        [-2, -1, 0, 1, 2].flat_map(steps => halves(picture, at.moved(arrow, 3).moved(along, steps)))
      dashes = gutter.filter(glyph => glyph.char is '╍' | '╏')
      expect dashes.is_empty() != is_cut
      expect dashes.all(dash => dash.style.color == palette.tint_for(beyond.face, support))
    }
  }

  // Unfolding a cube cuts seven edges, and each is seen from both sides.
  expect cuts == 14
}

test "each face is named, and TOP and FELT follow the die as it rolls" (seed: u32, pose: Pose) {
  current = round_in_play(seed, pose)
  (landing, top) = (current.throw.landing(), current.throw.pose.top)
  picture = glyphs(drawn(current))
  for face in Face.all {
    side: Arrow = if face == landing.side(:south) { :down } else { :up }
    gutter = square(landing, Cell { face, x: 0, y: 0 }).moved(side, 3)
    label = [-2, -1, 0, 1, 2]
      .flat_map(steps => halves(picture, gutter.moved(:right, steps)))
      .filter(glyph => glyph.char is not '╍' | '═')
    role = if face == top { " TOP" } else if face == top.opposite() { " FELT" } else { "" }
    expect text_of(label) == "{face.name}{role}"
  }
}

test "the small arrows point the way that a pip would slide, and the dog the way that it faces" (
  seed: u32,
  pose: Pose,
) {
  current = round_in_play(seed, pose)
  Round { flock, throw, .. } = current
  picture = glyphs(drawn(current))
  for cell in all_cells() {
    if flock.pips.has(cell) or (cell.face == throw.pose.bottom() and cell != flock.dog.cell) {
      continue
    }

    shown = text_of(halves(picture, square(throw.landing(), cell)))
    beside = if flock.glare().any(away => away.cell == cell) { ":" } else { " " }
    if cell == flock.dog.cell {
      facing = way_on_screen(throw.landing(), cell.face, flock.dog.toward)
      expect shown == ["@^", "@>", "@v", "<@"][facing]
    } else if cell.x % 2 == 0
        and cell.y % 2 == 0
        and throw.pose.downhill(cell.face, throw.lean()) is some(downhill) {
      expect shown
        == ["↑", "→", "↓", "←"][way_on_screen(throw.landing(), cell.face, downhill)] + beside
    } else {
      expect shown == "·" + beside
    }
  }
}

test "chevrons flank just the called face, wherever it lies, and leave the gold frame whole" {
  // These bring the first top to each of the six places in the cross.
  rolls: List<Compass> =
    each([:north], [:east], [:south], [:west], [:east, :east], [:east, :east, :east, :east])
  var current = Round { flock: Flock.new(), throw: Throw.new(upright, rolls, 1), promise: 1 }
  while not current.throw.has_landed() {
    picture = glyphs(drawn(current))
    called = call.make(current)?.face
    marks = picture.sum(line => line.count(glyph => glyph.char is '»' | '«'))
    expect marks == if called is none { 0 } else { 10 }
    expect drawn(current).text().count("║") == 10
    if called is some(face) {
      middle = square(current.throw.landing(), Cell { face, x: 0, y: 0 })
      for (side, char) in [(Arrow.left, '»'), (:right, '«')] {
        for steps in -2..=2 {
          gutter = halves(picture, middle.moved(side, 3).moved(:down, steps))
          expect gutter.has(Glyph { char, style: palette.called })
        }
      }
    }

    current.throw.beat()
  }
}
