// The game's colors. All that they tell the player is in the text too, except for where a cut edge
// leads. Without color, that shows only once the glare reaches over it.
import colors { ColorSupport }
import extra/tui { Color, Style }
import ./cube { Face }

pub const ink = Color.numbered(16)
pub const faint_ink = Color.numbered(245)
pub const alarm = Color.numbered(160)
pub const felt = Color.numbered(22)
pub const felt_nap = Color.numbered(28)
pub const chalk = Color.numbered(252)
pub const good_chalk = Color.numbered(120)
pub const bad_chalk = Color.numbered(210)
pub const glare = Color.numbered(221)

pub const dog = Style { color: :numbered(231), background: :numbered(130), bold: true }
pub const gold = Style { color: :numbered(214), bold: true }
pub const called = Style { color: ink, background: :numbered(51), bold: true }
pub const good = Style { color: :green, bold: true }
pub const bad = Style { color: :red, bold: true }

// Tells `tint` which colors the terminal has, so that the code which draws needn't pass that down.
pub port Colors {
  support() readonly -> ColorSupport
}

pub data Supported { level: ColorSupport }

pub Supported is Colors {
  fn support(self) -> ColorSupport { @level }
}

pub fn tint(face: Face) -> Color { tint_for(face, Colors.support()) }

// A terminal with 16 colors is sent the nearest of those, which for plum would be sky's bright
// blue. So there it's bright magenta.
pub table tint_for(face: Face, support: ColorSupport) -> Color {
  :snow | _       => :numbered(255)
  :plum | :ansi16 => :numbered(13)
  :plum | _       => :numbered(183)
  :rose | _       => :numbered(217)
  :mint | _       => :numbered(158)
  :sky  | _       => :numbered(153)
  :sand | _       => :numbered(187)
}
