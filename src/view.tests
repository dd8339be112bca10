import ./catalog
import ./layout { board_end, board_top, line_at }
import ./player { Player, keys_for, screen_after }

fn row_of(screen: Str, text: Str) -> Int? { screen.lines().find_where(line => line.contains(text)) }

test "the net is drawn with its doves, weights, pegs and cords" {
  expect screen_after(2, "").contains(`•┄┄┄┄┄┄┄\3/══════(2)┄┄┄┄┄┄(3)`)
  expect screen_after(2, "").contains("~(E:>━━━━━━•━━━━━━━━•━━━━━━━[▼]")
}

test "arrows, WASD and HJKL all run" {
  expect screen_after(2, each("\x1b[C", "d", "l")).contains("[▼]━━━━━~(E:>")
}

test "a terminal that's too small says so" {
  expect screen_after(1, "", each((79, 24), (80, 23))).contains("Enlarge to 80x24")
}

test "Shift or Space makes a direction gnaw" {
  screen = screen_after(2, each("\x1b[1;2C", "D", "L", " \x1b[C", " d"), beats: 30)
  expect screen.contains("~(E:>     ~•") and screen.contains("time 14")
}

test "Space gnaws just once, and a second Space cancels it" {
  expect screen_after(2, " ").contains("Gnaw which way?")
  expect screen_after(2, "  d").contains("time 17")
  expect screen_after(2, " ds").contains("time 13")
}

test "a refused move says why, until the next one" {
  expect screen_after(2, "w").contains("There's no cord that way.")
  expect not screen_after(2, "wd").contains("There's no cord that way.")
  expect screen_after(1, "dA").contains("There isn't time")
}

test "the sums for the mouse's piece are shown" {
  expect screen_after(2, "").contains("Your piece: 2 pegs · strength 3 · weight 5 + 1 for you")
}

test "a piece that lifts flaps up and off the screen, and its dove is counted" {
  var player = Player.new(1)
  expect line_at(player.press("dd"), :title).ends_with("freed  ·")
  expect row_of(player.press("D"), `\1/`) == 10
  expect row_of(player.wait(6), `/1\`) == 8
  screen = player.wait(20)
  expect screen.contains("Every dove is free")
    and not screen.contains(`\1/`)
    and not screen.contains(`/1\`)
  expect line_at(screen, :title).ends_with("freed  v") and row_of(screen, "~(E:>") == 10
}

test "the mouse flies off too if she's aboard" {
  expect screen_after(1, "dddA").contains("<:3)~")
  expect not screen_after(1, "dddA", beats: 30).contains("<:3)~")
}

test "time doesn't pass while the player thinks" {
  expect screen_after(2, "", beats: 30).contains("time 18")
}

test "a win earns more stars the nearer it is to par" {
  expect screen_after(1, "ddD").contains("★★★ You took 4, and par is 4.")
  expect screen_after(1, "dddA").contains("★★☆ You took 5, and par is 4.")
  expect screen_after(1, "D").contains("★☆☆ You took 7, and par is 4.")
}

test "each lesson's trap loses, and says why" {
  (number, keys, message) = each(
    (1, "dadadad", "The fowler is back."),
    (4, "dD", "You've cut your last way"),
    (5, "dddsWADS", "Up you go!"),
    (5, "dddsWASdA", "too weak"),
  )
  expect screen_after(number, keys).contains(message)
}

test "Enter starts the same net again after every kind of loss" {
  (number, keys) =
    each((1, "dadadad"), (4, "dD"), (4, "ddddDaaDA"), (5, "dddsWADS"), (5, "dddsWASdA"))
  expect screen_after(number, "{keys}\r") == screen_after(number, "")
}

test "taking back a move cancels a Space" { expect screen_after(2, "d ud") == screen_after(2, "d") }

test "u takes back a move, even one that lost, and r takes back all of them" {
  expect screen_after(4, "dDu", beats: 30) == screen_after(4, "d", beats: 30)
  expect screen_after(4, each("u", "dDuuu", "dDr", "dD\r")) == screen_after(4, "")
}

test "Enter goes on after a win, and n and p change nets whether or not it has been cleared" {
  expect screen_after(1, each("ddD\r", "dny", "nnp", "pn")) == screen_after(2, "")
  expect screen_after(1, "d\r") == screen_after(1, "d")
}

test "typing a net's solution clears it" {
  number = each(1, 2, 3, 4, 5, 6, 7, 11, 15, 19, 23)
  keys = keys_for(catalog.level(number).puzzle.solution)
  expect screen_after(number, keys).contains("Every dove is free")
}

test "every peg, dove and weight of the largest net is on the screen" {
  knots = catalog.level(23).puzzle.start.net.knots
  board_rows = screen_after(23, "").lines()[board_top..board_end].join("\n")
  expect board_rows.count("[▼]") == knots.count(knot => knot.is_pegged)
  expect board_rows.count("/") == knots.count(knot => knot.has_dove())
  expect board_rows.count(")") == knots.count(knot => knot.weight > 0)
}

test "there's no net after the last" {
  expect screen_after(Int.max_value(), "n").contains("Net 9223372036854775807")
}

test "v plays out the solution, and any key goes back to the player's own try" {
  var player = Player.new(2)
  expect player.press("dv").contains("time 18")
  shown = player.wait(80)
  expect line_at(shown, :title).ends_with("freed  v") and shown.contains("time 7")
  expect not shown.contains("★")
  back = player.press("d")
  expect back.contains("time 17") and back.contains("[▼]━━━━━~(E:>")
}

test "? shows the rules and keys, and the key that closes them does nothing else" {
  expect screen_after(2, "d?").contains("see it done")
  expect screen_after(2, "d?r") == screen_after(2, "d")
}

test "no keys crash the game or leave it without a screen" (number: u8, choices: List<u8>) {
  keys = "wasdWASDwasdWASD urnpyvm?\r"
  var player = Player.new(number % 12 + 1)
  for choice in choices.first_items(60) {
    _ = player.press("{Char(keys[choice % keys.size])}")
    expect player.wait(choice % 3).contains("quit")
  }
}

test "what the mouse stands on is drawn below her, and nowhere else" {
  screen = screen_after(5, "sd")
  expect screen.contains("•┄┄┄┄┄┄~(E:>┄┄┄┄┄┄•") and screen.contains(`┆\1/(3)`)
}

test "a number gives the same net however it's reached" {
  (start, keys) = each((8, "n"), (10, "p"), (9, "dSnynpp"), (9, "dSvxr"))
  var wanderer = Player.unsaved(start), fresh = Player.unsaved(9)
  expect wanderer.press(keys) == fresh.press("")
}

test "the legend gives each sign's meaning, in the game and on the page of rules" {
  legend = `\3/ dove   (2) weight   [▼] peg   ┄┄┄ thread 2   ━━━ twine 4   ═══ rope 7`
  expect screen_after(2, each("", "?")).contains(legend)
}

test "a bigger terminal shows the same picture in its middle" {
  small = screen_after(23, "")
  big = screen_after(23, "", (100, 30))
  for y, line in small.lines() {
    expect big.lines()[y + 3] == "{" ".repeat(10)}{line}".trim_end()
  }
}

test "a key that means nothing changes nothing" {
  expect screen_after(2, each("dx", "dX", "d5", "d\t")) == screen_after(2, "d")
}

test "Backspace takes back a move on a terminal that sends it as Ctrl-H" {
  expect screen_after(2, "d\x08") == screen_after(2, "")
}

test "the keypad's Enter goes on after a win under tmux, which sends it as a line feed" {
  expect screen_after(1, "ddD\n") == screen_after(2, "")
}

// The ways that xterm, rxvt, tmux, the Linux console and a VT100 send each key that isn't a
// character. Other tests check what the first of each does.
const ways_to_send: List<List<Text>> = [
  ["\x1b[A", "\x1bOA"],     // Up
  ["\x1b[B", "\x1bOB"],     // Down
  ["\x1b[C", "\x1bOC"],     // Right
  ["\x1b[D", "\x1bOD"],     // Left
  ["\x1b[1;2A", "\x1b[a"],  // Shift-Up
  ["\x1b[1;2B", "\x1b[b"],  // Shift-Down
  ["\x1b[1;2C", "\x1b[c"],  // Shift-Right
  ["\x1b[1;2D", "\x1b[d"],  // Shift-Left
  ["\x7f", "\x08"],         // Backspace
  ["\r", "\x1bOM", "\n"],   // Enter
]

test "a key does the same on every screen, however the terminal sends it" {
  (number, before) = each(
    (5, "sdd"),   // with a cord each way
    (5, "sdd "),  // about to gnaw
    (1, "ddD"),   // won
    (4, "dD"),    // lost
    (5, "sdd?"),  // reading the rules
    (5, "sddv"),  // watching the solution
    (15, "ms"),   // in the list of nets
  )
  ways = each(ways_to_send)
  usual = screen_after(number, "{before}{ways[0]}")
  for way in ways[1..] { expect screen_after(number, "{before}{way}") == usual }
}
