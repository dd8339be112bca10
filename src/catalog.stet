// The nets, by number: first the lessons, and then woven ones without end. A number always gives
// the same net.
import random { Rng }
import ./lessons
import ./puzzle { Puzzle }
import ./sketch
import ./weaver { Pattern }

pub type Number = Int where it >= 1

pub data Level { number: Number, title: Text, hint: Text, puzzle: Puzzle }

const lesson_spare_percent = 60

// The nets get bigger and the time gets tighter, from one field to the next.
data Field { name: Str, pattern: Pattern, spare_percent: u8 }

const nets_per_field = 4

const fields = [
  field("The Kitchen Garden", columns: 5, rows: 3, families: 1, lone_doves: 1, spare_percent: 45),
  field("The Orchard", columns: 6, rows: 4, families: 2, lone_doves: 1, spare_percent: 35),
  field("The Millet Field", columns: 7, rows: 5, families: 2, lone_doves: 2, spare_percent: 28),
  field("The Riverbank", columns: 8, rows: 5, families: 3, lone_doves: 2, spare_percent: 22),
  field("Under the Banyan", columns: 8, rows: 6, families: 4, lone_doves: 2, spare_percent: 16),
]

fn field(
  name: Str,
  columns: u8,
  rows: u8,
  families: u8,
  lone_doves: u8,
  spare_percent: u8,
) -> Field {
  Field {
    name,
    pattern: Pattern { columns, rows, families, lone_doves, inner_pegs: families },
    spare_percent,
  }
}

fn field_of(woven: Number) -> Field {
  fields[min((woven - 1 - lessons.all.size) / nets_per_field, fields.size - 1)]
}

// Returns a net's title without the slow work of making the net.
pub fn title(number: Number) -> Text {
  if lessons.all.get(number - 1) is some(lesson) { lesson.title } else { field_of(number).name }
}

pub fn level(number: Number) -> Level {
  var rng = random.new(u64(number))
  if lessons.all.get(number - 1) is some(lesson) {
    drawn = sketch.read(lesson.drawing)
    puzzle = Puzzle.of(drawn.net, drawn.mouse, lesson_spare_percent, edit rng)
      else panic("a lesson has no solution")
    return Level { number, title: lesson.title, hint: lesson.hint, puzzle }
  }

  place = field_of(number)
  puzzle = weave_puzzle(place, edit rng)
  Level { number, title: place.name, hint: "This net can be cleared in {puzzle.par}.", puzzle }
}

// Weaves nets until one can be solved, and isn't solved by lifting all the doves at once.
fn weave_puzzle(place: Field, edit rng: Rng) -> Puzzle {
  loop {
    woven = weaver.weave(place.pattern, edit rng) else continue
    puzzle = Puzzle.of(woven.net, woven.mouse, place.spare_percent, edit rng) else continue
    if flight_count(puzzle) >= 2 { return puzzle }
  }
}

// How many separate pieces the doves leave on, in the puzzle's solution.
fn flight_count(puzzle: Puzzle) -> Int {
  var game = copy puzzle.start
  for move in puzzle.solution {
    game.play(move) catch _ { panic("a puzzle's solution can be played") }
  }

  Set.of(game.survey().filter(piece => piece.strength > 0).map(piece => piece.label)).size
}
