// Best times and saved tries, as the player sees them.
import random
import ./app { App }
import ./layout { line_at, list_rows, message, title }
import ./player { Player, keys_for, win_in_20, win_in_22, win_in_28 }
import ./save_file

test "a first or quicker win is a new best, and a slower or equal one isn't" {
  var player = Player.new(5)
  expect title(player.press("")) == "Net 5: The Weak and the Strong"

  first = player.press(win_in_22)
  expect title(first) == "Net 5: The Weak and the Strong  ★★☆ best 22"
  expect message(first) == "New best! Press Enter for the next net."

  slower = player.press("r{win_in_28}")
  expect slower.contains("★☆☆ You took 28") and title(slower) == title(first)
  expect message(slower) == "Your best is 22. Press Enter for the next net."

  quicker = player.press("r{win_in_20}")
  expect title(quicker).ends_with("★★★ best 20") and message(quicker).starts_with("New best!")
  expect message(player.press(each("uD", "r{win_in_20}"))).starts_with("Your best is 20.")
}

test "undo, a restart, the solution and a visit to another net leave the best as it is" {
  var player = Player.new(5)
  _ = player.press(win_in_22 + each("u", "r", "v", "np", "\rp"))
  expect title(player.wait(100)).ends_with("★★☆ best 22")
}

test "watching the solution earns no best" {
  var player = Player.new(1)
  _ = player.press("v")
  expect line_at(player.wait(40), :title).ends_with("freed  v")
  expect title(player.press("x")) == "Net 1: The First Thread"
}

test "each net has its own best" {
  var player = Player.new(1)
  expect title(player.press("ddD\r")) == "Net 2: Lead Weights"
}

test "a win that u brings back is no longer a new best once it has been beaten" {
  var player = Player.new(1)
  expect message(player.press("Dru")).starts_with("New best!")
  expect message(player.press("rddDuuuu")).starts_with("Your best is 4.")
}

test "the best never runs into the flock, however long the net's number is" {
  number = each(23, 500, 1_000_000, Int.max_value())
  var player = Player.new(number)
  puzzle = player.app.level.puzzle
  screen = player.press(keys_for(puzzle.solution))
  line = line_at(screen, :title)
  expect line.starts_with("  Net {number}") and line.contains("  ★★★ best {puzzle.par} ")
  expect line.contains(" freed  v") and (number > 500 or line.contains("Under the Banyan"))
}

// Starts the game again from the bytes that it would have saved.
fn reopened(player: Player) -> Player {
  saved = save_file.decode(save_file.encode(player.app.snapshot())) else panic("it didn't open")
  Player.of(App.new(saved))
}

// The player drops tries and quits at random, and is checked against a plain record of the steps
// that wait on each net.
test "a drop clears just the marked net's try, for good" (seed: u64) {
  var player = Player.new(1), rng = random.new(seed), steps = [0, 0, 0], own = 0
  _ = player.press("ddDuuu")
  for _ in 0..30 {
    marked = rng.below(steps.size)
    open_at_marked = "ma{"s".repeat(marked)}"
    match rng.below(4) {
      0 => {
        _ = player.press("dr")
        steps[own] += 2
      }
      1 => {
        _ = player.press("{open_at_marked}\r")
        own = marked
      }
      2 => {
        _ = player.press("{open_at_marked}xm")
        steps[marked] = 0
      }
      else => player = reopened(player)
    }

    rows = list_rows(player.press("m"))
    for at, count in steps { expect rows[at].ends_with("waiting") == (count > 0) }
    expect rows[0].contains("★★★ best 4")
    expect title(player.press("m")).starts_with("Net {own + 1}:")
    expect player.app.attempt.history.size == steps[own]
  }
}

// One player never quits, and the other quits at random. Both are checked against a plain record of
// the wins that the screen has announced.
test "quitting changes nothing that's seen, and each best is the quickest win" (seed: u64) {
  var steady = Player.new(1), quitter = Player.new(1), rng = random.new(seed)
  var quickest = Map<Int, Int>()
  for _ in 0..60 {
    net = steady.app.level.number
    solution = keys_for(steady.app.level.puzzle.solution)
    choices = ["r{solution}", "rda{solution}", "d", "a", "s", "D", "u", "uuu", "r", "\r", "p", "n"]
    keys = if net < 4 { choices[rng.below(choices.size)] } else { "ppp" }
    for key in keys.chars {
      _ = (steady.press("{key}"), quitter.press("{key}"))
      screen = steady.settle()
      expect quitter.settle() == screen

      shown = steady.app.level.number
      if screen.cut_text("You took ").1 is some(rest) and rest.cut(',').0.to_int() is some(taken) {
        quickest[shown] = min(quickest.get(shown) else taken, taken)
      }

      expect title(screen).cut_text("best ").1?.to_int() == quickest.get(shown)
    }

    if rng.chance(0.3) and not steady.app.attempt.is_won() {
      quitter = reopened(quitter)
      _ = steady.press("  ")  // This clears the reason for a refused move, which isn't saved.
    }
  }
}
