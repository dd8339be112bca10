// Reads a net back from the text on the screen, as a player would. It shares no code with the
// board, and knows the signs from README.md.
import ./layout { board_end, board_top }
import ./model { Load, Place }
import ./net { Digit }

const across = 9
const down = 3

pub data Picture {
  spots: Map<Place, Load>,
  // As in the model, a cord is listed from both of its ends, with the time that it takes to gnaw.
  cords: Map<(Place, Place), Int>,
  // Each is a knot, and the knot that its cut cord led to.
  frayed_ends: Set<(Place, Place)>,
  mouse: Place?,
}

// A cell is none once it has been read, so that nothing is read twice, and nothing is passed over.
type Page { cells: List<List<Char?>> }

table level_ticks(sign: Char) -> Int? {
  '┄'  => 2
  '━'  => 4
  '═'  => 7
  else => none
}

table upright_ticks(sign: Char) -> Int? {
  '┆'  => 2
  '┃'  => 4
  '║'  => 7
  else => none
}

// Returns the column and row of the top left knot, on a screen whose mouse is at this place.
pub fn find_corner(screen: Str, mouse: Place) -> (Int, Int) {
  for y, line in screen.lines() {
    (before, after) = line.cut_text("~(E:>")
    if after is not none {
      return (before.char_count() + 2 - mouse.0 * across, y - mouse.1 * down)
    }
  }

  panic("there's no mouse on\n{screen}")
}

// Fails the test if there's anything on the board that isn't part of a net.
pub fn read(screen: Str, corner: (Int, Int)) -> Picture {
  var page = Page.of(screen)
  var picture = Picture { spots: Map(), cords: Map(), frayed_ends: Set(), mouse: none }
  var grid = List<(Place, Int, Int)>()
  for y in corner.1..board_end by down {
    for x in corner.0..80 by across {
      grid.push((((x - corner.0) / across, (y - corner.1) / down), x, y))
    }
  }

  for (place, x, y) in grid {
    if page.eat(x - 2, y, "~(E:>") or page.eat(x - 2, y, "<:3)~") {
      expect picture.mouse is none
      picture.mouse = place
      picture.spots[place] = page.eat_load(x + 1, y + 1)
    } else if page.eat(x, y, "•") {
      picture.spots[place] = Load {}
    } else {
      load = page.eat_load(x - 1, y)
      if load != (Load {}) { picture.spots[place] = load }
    }
  }

  for (place, x, y) in grid {
    right = model.step(place, :right)
    below = model.step(place, :down)
    if page.eat(x + 1, y, "~") { picture.frayed_ends.add((place, right)) }
    if page.eat(x + across - 1, y, "~") { picture.frayed_ends.add((right, place)) }
    if page.eat(x, y + 1, "'") { picture.frayed_ends.add((place, below)) }
    if page.eat(x, y + down - 1, ",") { picture.frayed_ends.add((below, place)) }

    level = page.eat_cord(List.filled_by(across - 1, at => (x + 1 + at, y)), level_ticks)
    upright = page.eat_cord(List.filled_by(down - 1, at => (x, y + 1 + at)), upright_ticks)
    for (end, found) in [(right, level), (below, upright)] {
      ticks = found else continue
      picture.cords[(place, end)] = ticks
      picture.cords[(end, place)] = ticks
    }
  }

  for row in page.cells {
    expect row.filter_map(cell => cell).filter(sign => sign != ' ') == []
  }

  picture
}

// Keeps only the board's rows, so that a comma in a message isn't taken for a frayed end.
fn Page.of(screen: Str) -> Page {
  var cells = List<List<Char?>>()
  for y, line in screen.lines() {
    text = if board_top <= y < board_end { line } else { "" }
    cells.push(text.pad_end(80 + across).char_list().map(sign => some(sign)))
  }

  Page { cells }
}

fn Page.eat(edit self, x: Int, y: Int, text: Str) -> Bool {
  signs = text.char_list()
  if not every at, sign in signs { @cells[y][x + at] == sign } { return false }
  for at in 0..signs.size { @cells[y][x + at] = none }
  true
}

fn Page.eat_digit(edit self, x: Int, y: Int, before: Str, after: Str) -> Digit? {
  digit = try (try @cells[y][x + 1]).to_digit(10)
  if digit > 0 and @eat(x, y, "{before}{digit}{after}") { digit } else { none }
}

fn Page.eat_load(edit self, left: Int, y: Int) -> Load {
  var x = left
  is_pegged = @eat(x, y, "[▼]")
  if is_pegged { x += 3 }
  strength = @eat_digit(x, y, "\\", "/") else @eat_digit(x, y, "/", "\\") else 0
  if strength > 0 { x += 3 }
  Load { is_pegged, strength, weight: @eat_digit(x, y, "(", ")") else 0 }
}

// A cord has to fill all of its gap that the knots leave, and two cells at least, with one sign.
fn Page.eat_cord(edit self, gap: [(Int, Int)], ticks_of: fn(Char) -> Int?) -> Int? {
  signs = gap.filter_map(((x, y)) => @cells[y][x])
  if signs.size < 2 or signs.any(sign => sign != signs[0]) { return none }
  ticks = try ticks_of(signs[0])
  for (x, y) in gap { @cells[y][x] = none }
  ticks
}
