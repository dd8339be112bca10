// Draws the net, and the mouse on it.
import extra/tui { Frame, Style }
import ./net { Knot, Net, Thickness }
import ./paint
import ./pieces { Piece }

// The distances between knots on the screen.
const across = 9
const down = 3

// The row of the screen that the net is centered on.
const middle_row = 10

data Strand { level: Str, upright: Str, style: Style }

fn strand(thickness: Thickness) -> Strand {
  match thickness {
    :thread => Strand { level: "┄", upright: "┆", style: paint.thread }
    :twine => Strand { level: "━", upright: "┃", style: paint.twine }
    :rope => Strand { level: "═", upright: "║", style: paint.rope }
  }
}

// Where on the screen the net's top left corner is.
pub data Origin { x: Int, y: Int }

pub fn Origin.centering(net: Net) -> Origin {
  var last_column = 0, last_row = 0
  for knot in net.knots {
    last_column = max(last_column, Int(knot.column))
    last_row = max(last_row, Int(knot.row))
  }

  Origin { x: (paint.columns - last_column * across) / 2, y: middle_row - last_row * down / 2 }
}

pub fn Origin.place(self, knot: Knot) -> (Int, Int) {
  (@x + Int(knot.column) * across, @y + Int(knot.row) * down)
}

// Draws the pieces that haven't lifted. Cords that the mouse can't reach are faint.
pub fn draw_grounded(edit frame: Frame, origin: Origin, net: Net, survey: [Piece]) {
  draw_part(
    edit frame,
    origin,
    net,
    is_shown: knot => not survey[knot].lifts(),
    is_faint: knot => not survey[knot].has_mouse,
  )
}

fn draw_part(
  edit frame: Frame,
  origin: Origin,
  net: Net,
  is_shown: fn(Size) -> Bool,
  is_faint: fn(Size) -> Bool,
) {
  for cord in net.cords {
    (from, to) = (origin.place(net.knots[cord.from]), origin.place(net.knots[cord.to]))
    if cord.is_cut {
      if is_shown(cord.from) { draw_frayed_end(edit frame, from, toward: to) }
      if is_shown(cord.to) { draw_frayed_end(edit frame, to, toward: from) }
    } else if is_shown(cord.from) {
      draw_cord(edit frame, from, to, cord.thickness, is_faint(cord.from))
    }
  }

  for at, knot in net.knots {
    if not is_shown(at) { continue }
    (x, y) = origin.place(knot)
    frame.put(x, y, "•", if is_faint(at) { paint.faint } else { paint.twine })
    draw_load(edit frame, x - 1, y, knot)
  }
}

fn draw_cord(
  edit frame: Frame,
  from: (Int, Int),
  to: (Int, Int),
  thickness: Thickness,
  is_faint: Bool,
) {
  (x, y) = min(from, to)
  look = strand(thickness)
  style = if is_faint { paint.faint } else { look.style }
  if from.1 == to.1 {
    frame.put(x + 1, y, look.level.repeat(across - 1), style)
  } else {
    for row in 1..down { frame.put(x, y + row, look.upright, style) }
  }
}

fn draw_frayed_end(edit frame: Frame, from: (Int, Int), toward: (Int, Int)) {
  (x, y) = from
  if toward.1 == y {
    frame.put(x + (toward.0 - x).sign(), y, "~", paint.faint)
  } else if toward.1 > y {
    frame.put(x, y + 1, "'", paint.faint)
  } else {
    frame.put(x, y - 1, ",", paint.faint)
  }
}

// Draws a knot's peg, dove and weight side by side, starting at this column.
fn draw_load(edit frame: Frame, left: Int, y: Int, knot: Knot) {
  var x = left
  if knot.is_pegged {
    frame.put(x, y, "[▼]", paint.peg)
    x += 3
  }

  if knot.has_dove() {
    frame.put(x, y, "\\{knot.strength}/", paint.dove)
    x += 3
  }

  if knot.weight > 0 { frame.put(x, y, "({knot.weight})", paint.weight) }
}

// The mouse covers her knot, so whatever is on it is drawn again just below her.
pub fn draw_mouse(edit frame: Frame, origin: Origin, knot: Knot, faces_left: Bool) {
  (x, y) = origin.place(knot)
  frame.put(x - 2, y, if faces_left { "<:3)~" } else { "~(E:>" }, paint.mouse)
  draw_load(edit frame, x + 1, y + 1, knot)
}

pub fn draw_legend(edit frame: Frame, row: Int) {
  var entries: List<(Text, Style, Text)> = [
    ("\\3/", paint.dove, "dove"),
    ("(2)", paint.weight, "weight"),
    ("[▼]", paint.peg, "peg"),
  ]
  for thickness in Thickness.all {
    look = strand(thickness)
    entries.push((look.level.repeat(3), look.style, "{thickness.name} {thickness.gnaw_ticks}"))
  }

  var x = 3
  for (sign, style, meaning) in entries {
    frame.put(x, row, sign, style)
    frame.put(x + 4, row, meaning, paint.faint)
    x += meaning.size + 7
  }
}
