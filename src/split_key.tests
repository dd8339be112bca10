import ./player { Player, sequences }

type Stroke = letter(u8) | whole(sequence: u8) | broken(sequence: u8, at: u8)
type Strokes = List<Stroke> where it.size <= 24

// The model is on a good line, and gets nothing of a broken key but an Esc that came by itself.
test "on any screen, a key that breaks is lost, and takes no other with it" (strokes: Strokes) {
  letters = "sdwaAD mxy?vun"
  var player = Player.unsaved(5), model = Player.unsaved(5)
  expect player.press("sd") == model.press("sd")
  for stroke in strokes {
    (parts, kept): (List<Text>, Text) = match stroke {
      :letter(choice) => {
        key = "{Char(letters[choice % letters.size])}"
        ([key], key)
      }
      :whole(choice) => {
        key = sequences[choice % sequences.size]
        ([key], key)
      }
      :broken(choice, place) => {
        key = sequences[choice % sequences.size]
        at = 1 + place % (key.size - 1)
        ([key[..at], key[at..]], if at == 1 { "\x1b" } else { "" })
      }
    }

    for part in parts { _ = player.press(part) }
    expect player.press("") == model.press(kept)
    expect player.app.snapshot() == model.app.snapshot()
  }
}

// Plays sd on net 5, which leaves 30, and then types each part after a pause.
fn ticks_after(parts: [Str]) -> Int {
  var player = Player.new(5).after("sd")
  for part in parts { _ = player.press(part) }
  player.app.attempt.scene.game.ticks_left
}

test "all that comes before a late letter does nothing" {
  front = each("\x1b[", "\x1bO", "\x1b[1;")
  expect ticks_after([front, "2", " ", "\x7f", "?", "\r", "\x1b", "A", "d"]) == 29
  expect not Player.new(5).after("sd").after(front).after("q").has_quit()
}

test "a whole arrow acts while a letter is awaited, and so does the letter after it" {
  expect ticks_after(["\x1b", "[3~", "\x1b[C", "d"]) == 28
}

test "an arrow that breaks while a letter is awaited is lost" {
  expect ticks_after(["\x1b", "[3~", "\x1b", each("OA", "[A"), "d"]) == 29
}

test "a whole key that the game doesn't know, or [ or O by itself, costs no letter" {
  expect ticks_after([each("\x1b[99~", "\x1b[3~", "\x1b[E", "\x1b[23$", "[", "O"), "d"]) == 29
}

test "an arrow is lost even if the game was hidden for its first part" {
  var player = Player.new(5).after("sd")
  before = player.press("")
  player.resize((60, 20))
  _ = player.press("\x1b[")
  player.resize((80, 24))
  expect player.press("A") == before
}
