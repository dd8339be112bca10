// Reads a net that's drawn as text in the program's own source, such as:
//
//     Pm----d3====w2
//     |     H     #
//     o-----d1w3##P
//
// There's a knot in every sixth column of every other line. `o` is a bare knot, `P` a peg, `d3` a
// dove of strength 3, `w2` a weight of 2, and `m` is where the mouse starts. Thread is `-` or `|`,
// twine is `=` or `H`, and rope is `#`.
import ./net { Cord, Digit, Knot, Net, Thickness }

const knot_spacing = 6

pub data Sketch { net: Net, mouse: Size } where mouse < net.knots.size

table thickness_of(mark: u8) -> Thickness? {
  '-' or '|' => :thread
  '=' or 'H' => :twine
  '#'        => :rope
  else       => none
}

pub fn read(drawing: Str) -> Sketch {
  lines = drawing.lines()
  var knots = List<Knot>(), cords = List<Cord>(), mouse: Size? = none
  for y in 0..lines.size by 2 {
    line = lines[y].bytes
    for x in 0..line.size by knot_spacing {
      if line[x] == ' ' { continue }
      label = line[x..min(x + knot_spacing - 1, line.size)]
      knot = Knot {
        column: u8(x / knot_spacing),
        row: u8(y / 2),
        is_pegged: label.has('P'),
        strength: digit_after(label, 'd'),
        weight: digit_after(label, 'w'),
      }

      if label.has('m') { mouse = knots.size }
      if x > 0 and thickness_of(line[x - 1]) is some(thickness) {
        cords.push(Cord { from: neighbor(knots, knot, :left), to: knots.size, thickness })
      }

      if y > 0 and lines[y - 1].get(x) is some(mark) and thickness_of(mark) is some(thickness) {
        cords.push(Cord { from: neighbor(knots, knot, :up), to: knots.size, thickness })
      }

      knots.push(knot)
    }
  }

  Sketch { net: Net.new(knots, cords), mouse: mouse else panic("a sketch has no mouse") }
}

fn neighbor(knots: [Knot], knot: Knot, direction: net.Direction) -> Size {
  knots.find_where(other => knot.is_next_to(other, direction))
    else panic("a sketch has a cord that's tied to nothing")
}

fn digit_after(label: [u8], letter: u8) -> Digit {
  at = label.find(letter) else return 0
  label[at + 1].to_digit(10) else panic("a sketch has a dove or a weight with no digit")
}

test "reads every kind of knot and cord" {
  read_back = read("""
    P-----d3====w2
          H     #
          d1w3m#o
    """)
  expect read_back.mouse == 3
  expect read_back.net.knots == [
    Knot { column: 0, row: 0, is_pegged: true },
    Knot { column: 1, row: 0, strength: 3 },
    Knot { column: 2, row: 0, weight: 2 },
    Knot { column: 1, row: 1, strength: 1, weight: 3 },
    Knot { column: 2, row: 1 },
  ]
  expect read_back.net.cords.map(cord => (cord.from, cord.to, cord.thickness))
    == [(0, 1, :thread), (1, 2, :twine), (1, 3, :twine), (3, 4, :rope), (2, 4, :rope)]
}
