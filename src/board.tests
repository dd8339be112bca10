// The board is read back from the screen, and compared with the model.
import ./catalog { Number }
import ./game { Move }
import ./layout { board_end, board_top, line_at }
import ./model { Load, Model, Place }
import ./net { Direction }
import ./player { Player, keys_for }
import ./reader

// `whole` is the model before any move.
pub fn expect_board(screen: Str, corner: (Int, Int), whole: Model, now: Model) {
  seen = reader.read(screen, corner)
  expect seen.spots == now.spots
  expect seen.mouse == if now.spots.has(now.mouse) { now.mouse } else { none }

  var cords = copy now.cords
  cords.retain(((from, _), _) => now.spots.has(from))
  expect seen.cords == cords

  // The mouse or a load covers a frayed end that's beside it.
  frayed_ends = whole.cords.keys().filter(((from, to)) => {
    load = now.spots.get(from) else return false
    not now.cords.has((from, to)) and (from.0 == to.0 or (load == Load {} and from != now.mouse))
  })

  expect seen.frayed_ends == Set.of(frayed_ends)
}

fn expect_board_all_through(number: Number) {
  var player = Player.new(number)
  puzzle = player.app.level.puzzle
  whole = Model.of(puzzle.start)
  corner = reader.find_corner(player.press(""), whole.mouse)
  expect_board(player.press(""), corner, whole, whole)

  var now = copy whole
  for move in puzzle.solution {
    before = now
    expect now.play(move)
    _ = player.press(keys_for([move]))

    // After a thread, the crumbs are gone just before whatever has lifted leaves the ground.
    if before.ticks - now.ticks == 2 {
      expect_board(player.wait(3), corner, whole, Model { ..now, spots: before.spots })
    }

    expect_board(player.settle(), corner, whole, now)
  }
}

test "every knot, cord, peg, dove and weight is shown as it is, from the first move to the last" {
  expect_board_all_through(each(1..=26))
}

test "a solution that's watched is shown on the whole net, whatever the player has cut" {
  var player = Player.new(9)
  puzzle = player.app.level.puzzle
  whole = Model.of(puzzle.start)
  corner = reader.find_corner(player.press(""), whole.mouse)
  _ = player.press(keys_for(puzzle.solution[..10]))
  expect_board(player.press("v"), corner, whole, whole)

  var last = copy whole
  for move in puzzle.solution { expect last.play(move) }
  screen = player.wait(6 * puzzle.solution.size + 20)
  expect_board(screen, corner, whole, last)
  expect line_at(screen, :fowler).ends_with(" time {last.ticks}")
  expect screen.contains("Here's one way, in {whole.ticks - last.ticks}.")
}

// Returns the faint signs of cords on the board, after these keys.
fn faint_cords(number: Number, keys: Str) -> Text {
  var player = Player.new(number).after(keys)
  rows = player.frame().runs()
  runs = rows[board_top..board_end].flat_map(row => row.filter(run => run.style == paint.faint))
  signs = runs.flat_map(run => run.text.char_list().filter(sign => "┄┆━┃═║".contains("{sign}")))
  signs.map(sign => "{sign}").join("")
}

test "the cords that the mouse can't reach are faint, and no others" {
  expect faint_cords(6, "") == ""
  expect faint_cords(6, "A") == "┄┄┄┄┄┄"
}

test "crumbs don't hide the tangled dove's weight" {
  var player = Player.new(5)
  expect player.press("sddA").contains(`(3)`)
  for _ in 0..10 { expect player.wait(1).contains(`(3)`) }
}

// Returns the column and row of each cell of the board that has one of these styles.
fn cells_in(scene: Scene, styles: [Style]) -> List<(Int, Int)> {
  var frame = paint.blank((paint.columns, paint.rows)), cells = List<(Int, Int)>()
  draw(edit frame, scene, has_teeth_bared: false)
  for y, row in frame.runs() {
    var x = 0
    for run in row {
      end = x + run.text.char_count()
      if styles.has(run.style) {
        for column in x..end { cells.push((column, y)) }
      }

      x = end
    }
  }

  cells
}

test "whichever cord is gnawed, crumbs show, and cover no dove, weight, peg or mouse" {
  whole = catalog.level(each(1..=26)).puzzle.start.net
  figures = [paint.dove, paint.weight, paint.peg, paint.mouse]
  for knot in 0..whole.knots.size {
    start = Scene.new(Game.new(whole, knot, 10))
    uncovered = cells_in(start, figures)
    for direction in Direction.all.filter(way => whole.cord_toward(knot, way) is not none) {
      var scene = copy start
      scene.play(Move { action: :gnaw, direction })

      // Crumbs have three shapes, and what lifts is still on the ground for that long.
      for _ in 0..3 {
        expect cells_in(scene, figures) == uncovered
        expect not cells_in(scene, [paint.notice]).is_empty()
        scene.beat()
      }
    }
  }
}
