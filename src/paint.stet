// The size of the picture, and its colors. The game paints its own background, so that it looks the
// same on light and dark terminals. Nothing is told apart by color alone.
import extra/tui { Frame, Style }

pub const columns = 80
pub const rows = 24

fn on_night(color: u8, bold: Bool = false) -> Style {
  Style { color: :numbered(color), background: :numbered(233), bold }
}

pub const plain = on_night(252)
pub const faint = on_night(244)
pub const notice = on_night(221)
pub const cheer = on_night(120, bold: true)
pub const alarm = on_night(203, bold: true)
pub const thread = on_night(187)
pub const twine = on_night(143)
pub const rope = on_night(130)
pub const dove = on_night(231, bold: true)
pub const weight = on_night(110)
pub const peg = on_night(203, bold: true)
pub const mouse = Style { color: :numbered(16), background: :numbered(218), bold: true }
pub const fierce_mouse = Style { ..mouse, background: :numbered(221) }

pub fn blank(size: (Int, Int)) -> Frame {
  var frame = Frame.new(size)
  for row in 0..frame.rows { frame.put(0, row, " ".repeat(frame.columns), plain) }
  frame
}

pub fn centered(edit frame: Frame, row: Int, text: Str, style: Style) {
  frame.put((frame.columns - text.char_count()) / 2, row, text, style)
}
