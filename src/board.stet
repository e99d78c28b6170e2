// Draws the unfolded die. The face that will land on top is in the middle, so the picture holds
// still for a whole round while the slopes and the felt move around it.
import extra/tui { Frame, Style }
import ./cube { Cell, Face, radius }
import ./palette
import ./pose { Pose }
import ./round { Round }
import ./unfolding { Arrow, Square, grid_columns, grid_rows, panel, square }

// Two characters side by side are about as wide as they're tall.
const square_width = 2

pub const columns = grid_columns * square_width
pub const rows = grid_rows

// From the middle of a face to the gutter around it.
const to_gutter = radius + 1

pub fn draw(current: Round) -> Frame {
  var frame = Frame.new((columns, rows))
  for face in Face.all {
    draw_cells(edit frame, current, face)
    draw_cut_edges(edit frame, current, face)
  }

  landing = current.throw.landing()
  draw_pen(edit frame, panel(landing, landing.top).middle)
  if not current.throw.is_at_last_stop() {
    draw_call_marks(edit frame, landing, current.throw.pose.top)
  }

  for face in Face.all { draw_name(edit frame, current, face) }
  frame
}

fn put(edit frame: Frame, at: Square, text: Str, style: Style) {
  frame.put(at.column * square_width, at.row, text, style)
}

fn draw_cells(edit frame: Frame, current: Round, face: Face) {
  glare = current.flock.glare().map(away => away.cell)
  for x in -radius..=radius {
    for y in -radius..=radius {
      cell = Cell { face, x, y }
      (text, style) = appearance(current, cell, glare.has(cell))
      put(edit frame, square(current.throw.landing(), cell), text, style)
    }
  }
}

table dog_picture(facing: Arrow) -> Str {
  :up    => "@^"
  :right => "@>"
  :down  => "@v"
  :left  => "<@"
}

fn appearance(current: Round, cell: Cell, is_in_glare: Bool) -> (Text, Style) {
  Round { flock, throw, .. } = current
  home = panel(throw.landing(), cell.face)
  if cell == flock.dog.cell {
    return (dog_picture(home.arrow(flock.dog.toward)), palette.dog)
  }

  is_pinned = cell.face == throw.pose.bottom()
  ground = if is_pinned { palette.felt } else { palette.tint(cell.face) }
  background = if is_in_glare { palette.glare } else { ground }
  if flock.pips.has(cell) {
    if is_pinned {
      return ("○ ", Style { color: palette.chalk, background: ground, bold: true })
    }

    if is_in_glare { return ("●!", Style { color: palette.alarm, background }) }
    return ("● ", Style { color: palette.ink, background })
  }

  // The glare needs a mark, since some terminals show no color, and some show sand as yellow too.
  right_half = if is_in_glare { ":" } else if is_pinned { "░" } else { " " }
  if is_pinned {
    return ("░{right_half}", Style { color: palette.felt_nap, background })
  }

  // Arrows on every cell would hide the pips.
  has_arrow = cell.x % 2 == 0 and cell.y % 2 == 0
  downhill = throw.pose.downhill(cell.face, throw.lean())
  mark = if has_arrow and downhill is some(toward) { home.arrow(toward).symbol } else { "·" }
  ("{mark}{right_half}", Style { color: palette.faint_ink, background })
}

table edge_picture(side: Arrow) -> Str {
  :up    => "╍╍"
  :right => "╏ "
  :down  => "╍╍"
  :left  => " ╏"
}

// Where the die was cut to unfold it, a stripe shows the tint of the face beyond the edge.
fn draw_cut_edges(edit frame: Frame, current: Round, face: Face) {
  landing = current.throw.landing()
  home = panel(landing, face)
  for side in Arrow.all {
    beyond = home.toward(side)
    if panel(landing, beyond).middle == home.middle.moved(side, 2 * to_gutter) { continue }
    draw_edge(edit frame, home.middle, side, edge_picture(side), Style {
      color: palette.tint(beyond),
    })
  }
}

fn draw_edge(edit frame: Frame, middle: Square, side: Arrow, text: Str, style: Style) {
  along: Arrow = if side is :up | :down { :right } else { :down }
  for offset in -radius..=radius {
    put(edit frame, middle.moved(side, to_gutter).moved(along, offset), text, style)
  }
}

// The gold frame around the face that's judged.
fn draw_pen(edit frame: Frame, middle: Square) {
  for (side, text) in [(Arrow.up, "══"), (:down, "══"), (:left, " ║"), (:right, "║ ")] {
    draw_edge(edit frame, middle, side, text, palette.gold)
  }

  for (end, left, right) in [(Arrow.up, " ╔", "╗ "), (:down, " ╚", "╝ ")] {
    edge = middle.moved(end, to_gutter)
    put(edit frame, edge.moved(:left, to_gutter), left, palette.gold)
    put(edit frame, edge.moved(:right, to_gutter), right, palette.gold)
  }
}

// Chevrons down both sides of the called face, which may be the pen. They take the half of each
// gutter that neither the gold frame nor a cut edge uses.
fn draw_call_marks(edit frame: Frame, landing: Pose, face: Face) {
  middle = panel(landing, face).middle
  left_half = if face == landing.side(:east) { 1 } else { 0 }
  right_half = if face == landing.side(:west) { 0 } else { 1 }
  for (side, half, mark) in [(Arrow.left, left_half, "»"), (Arrow.right, right_half, "«")] {
    column = middle.moved(side, to_gutter).column * square_width + half
    for offset in -radius..=radius { frame.put(column, middle.row + offset, mark, palette.called) }
  }
}

fn draw_name(edit frame: Frame, current: Round, face: Face) {
  pose = current.throw.pose
  role = if face == pose.top { " TOP" } else if face == pose.bottom() { " FELT" } else { "" }

  // The lowest face is named below, or it would seem to be the pen's name.
  landing = current.throw.landing()
  side: Arrow = if face == landing.side(:south) { :down } else { :up }
  corner = panel(landing, face).middle.moved(side, to_gutter).moved(:left, radius)
  put(edit frame, corner, "{face.name}{role}", Style { bold: not role.is_empty() })
}
