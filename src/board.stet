// Draws the net, and the mouse on it.
import extra/tui { Frame, Style }
import ./game { Game }
import ./net { Cord, Knot, Net, Thickness }
import ./paint
import ./scene { Flight, Scene }

// The distances between knots on the screen.
const across = 9
const down = 3

// The row of the screen that the net is centered on.
const middle_row = 10

data Strand { level: Str, upright: Str, style: Style }

fn strand(thickness: Thickness) -> Strand {
  match thickness {
    :thread => Strand { level: "┄", upright: "┆", style: paint.thread }
    :twine => Strand { level: "━", upright: "┃", style: paint.twine }
    :rope => Strand { level: "═", upright: "║", style: paint.rope }
  }
}

// Where on the screen the net's top left corner is.
data Origin { x: Int, y: Int }

fn Origin.centering(net: Net) -> Origin {
  var last_column = 0, last_row = 0
  for knot in net.knots {
    last_column = max(last_column, Int(knot.column))
    last_row = max(last_row, Int(knot.row))
  }

  Origin { x: (paint.columns - last_column * across) / 2, y: middle_row - last_row * down / 2 }
}

fn Origin.place(self, knot: Knot) -> (Int, Int) {
  (@x + Int(knot.column) * across, @y + Int(knot.row) * down)
}

pub fn draw(edit frame: Frame, scene: Scene, has_teeth_bared: Bool) {
  origin = Origin.centering(scene.game.net)
  draw_grounded(edit frame, origin, scene, has_teeth_bared)
  for flight in scene.flights { draw_flight(edit frame, origin, flight, scene.faces_left) }
}

// Cords that the mouse can't reach are faint. Now and then, each dove struggles.
fn draw_grounded(edit frame: Frame, origin: Origin, scene: Scene, has_teeth_bared: Bool) {
  game = scene.game
  survey = game.survey()
  looks: List<Look?> = List.filled_by(survey.size, knot => {
    if survey[knot].lifts() { return none }
    Look {
      is_faint: not survey[knot].has_mouse,
      has_wings_down: (scene.beats + knot * 17) % 60 >= 58,
    }
  })

  // Crumbs go over the cords, but under the knots and the mouse.
  draw_cords(edit frame, origin, game.net, looks)
  if scene.gnawed is some(cord) {
    draw_crumbs(edit frame, origin, game.net, game.net.cords[cord], scene.beats)
  }

  draw_knots(edit frame, origin, game, looks)
  if not survey[game.mouse].lifts() {
    style = if has_teeth_bared { paint.fierce_mouse } else { paint.mouse }
    draw_mouse(edit frame, origin, game.net.knots[game.mouse], scene.faces_left, style)
  }
}

fn draw_flight(edit frame: Frame, ground: Origin, flight: Flight, faces_left: Bool) {
  game = flight.game
  origin = Origin { ..ground, y: ground.y - flight.height() }
  look = Look { is_faint: false, has_wings_down: flight.age / 2 % 2 == 1 }
  looks: List<Look?> = flight.is_aboard.map(is_aboard => if is_aboard { look } else { none })
  draw_cords(edit frame, origin, game.net, looks)
  draw_knots(edit frame, origin, game, looks)
  if flight.is_aboard[game.mouse] {
    draw_mouse(edit frame, origin, game.net.knots[game.mouse], faces_left, paint.mouse)
  }
}

data Look { is_faint: Bool, has_wings_down: Bool }

// Draws the cords of each knot that has a look.
fn draw_cords(edit frame: Frame, origin: Origin, net: Net, looks: [Look?]) {
  for cord in net.cords {
    (from, to) = (origin.place(net.knots[cord.from]), origin.place(net.knots[cord.to]))
    if cord.is_cut {
      if looks[cord.from] is not none { draw_frayed_end(edit frame, from, toward: to) }
      if looks[cord.to] is not none { draw_frayed_end(edit frame, to, toward: from) }
    } else if looks[cord.from] is some(look) {
      draw_cord(edit frame, from, to, cord.thickness, look.is_faint)
    }
  }
}

// Draws each knot that has a look, and what's on it.
fn draw_knots(edit frame: Frame, origin: Origin, game: Game, looks: [Look?]) {
  for at, knot in game.net.knots {
    look = looks[at] else continue
    (x, y) = origin.place(knot)
    frame.put(x, y, "•", if look.is_faint { paint.faint } else { paint.twine })
    if at != game.mouse { draw_load(edit frame, x - 1, y, knot, look.has_wings_down) }
  }
}

fn draw_crumbs(edit frame: Frame, origin: Origin, net: Net, cord: Cord, beats: Size) {
  (from, to) = (origin.place(net.knots[cord.from]), origin.place(net.knots[cord.to]))
  crumbs = ["`*,", ".+'", ",x`"][beats % 3]
  frame.put((from.0 + to.0 + 1) / 2 - 1, (from.1 + to.1 + 1) / 2, crumbs, paint.notice)
}

fn draw_cord(
  edit frame: Frame,
  from: (Int, Int),
  to: (Int, Int),
  thickness: Thickness,
  is_faint: Bool,
) {
  (x, y) = min(from, to)
  look = strand(thickness)
  style = if is_faint { paint.faint } else { look.style }
  if from.1 == to.1 {
    frame.put(x + 1, y, look.level.repeat(across - 1), style)
  } else {
    for row in 1..down { frame.put(x, y + row, look.upright, style) }
  }
}

fn draw_frayed_end(edit frame: Frame, from: (Int, Int), toward: (Int, Int)) {
  (x, y) = from
  if toward.1 == y {
    frame.put(x + (toward.0 - x).sign(), y, "~", paint.faint)
  } else if toward.1 > y {
    frame.put(x, y + 1, "'", paint.faint)
  } else {
    frame.put(x, y - 1, ",", paint.faint)
  }
}

// Draws a knot's peg, dove and weight side by side, starting at this column.
fn draw_load(edit frame: Frame, left: Int, y: Int, knot: Knot, has_wings_down: Bool) {
  var x = left
  if knot.is_pegged {
    frame.put(x, y, "[▼]", paint.peg)
    x += 3
  }

  if knot.has_dove() {
    dove = if has_wings_down { "/{knot.strength}\\" } else { "\\{knot.strength}/" }
    frame.put(x, y, dove, paint.dove)
    x += 3
  }

  if knot.weight > 0 { frame.put(x, y, "({knot.weight})", paint.weight) }
}

// The mouse covers her knot, so whatever is on it is drawn just below her.
fn draw_mouse(edit frame: Frame, origin: Origin, knot: Knot, faces_left: Bool, style: Style) {
  (x, y) = origin.place(knot)
  frame.put(x - 2, y, if faces_left { "<:3)~" } else { "~(E:>" }, style)
  draw_load(edit frame, x + 1, y + 1, knot, has_wings_down: false)
}

pub fn draw_legend(edit frame: Frame, row: Int) {
  var entries: List<(Text, Style, Text)> = [
    ("\\3/", paint.dove, "dove"),
    ("(2)", paint.weight, "weight"),
    ("[▼]", paint.peg, "peg"),
  ]
  for thickness in Thickness.all {
    look = strand(thickness)
    entries.push((look.level.repeat(3), look.style, "{thickness.name} {thickness.gnaw_ticks}"))
  }

  var x = 3
  for (sign, style, meaning) in entries {
    frame.put(x, row, sign, style)
    frame.put(x + 4, row, meaning, paint.faint)
    x += meaning.size + 7
  }
}
