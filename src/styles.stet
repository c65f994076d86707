// The game's colors. It paints its own background, so that they suit any terminal's theme.
import extra/tui { Style }

pub fn paint(color: u8, background: u8, bold: Bool = false) -> Style {
  Style { color: :numbered(color), background: :numbered(background), bold }
}

const backdrop = 233

pub const plain = paint(252, backdrop)
pub const faint = paint(245, backdrop)
pub const heading = paint(231, backdrop, bold: true)
pub const good = paint(120, backdrop, bold: true)
pub const bad = paint(203, backdrop, bold: true)
pub const alarm = paint(231, 160, bold: true)
pub const water = paint(117, backdrop)

// Amber is kept for sesame.
pub const amber = paint(220, backdrop, bold: true)
