import ./player { Player, sequences }

type Stroke = letter(u8) | whole(sequence: u8) | broken(sequence: u8, at: u8)
type Strokes = List<Stroke> where it.size <= 24

// The model is on a good line, and gets nothing of a broken key but an Esc that came by itself.
test "on any screen, a key that breaks is lost, and takes no other with it" (strokes: Strokes) {
  letters = "sdwaAD mxy?vun"
  var player = Player.unsaved(5), model = Player.unsaved(5)
  expect player.press("sd") == model.press("sd")
  for stroke in strokes {
    (parts, kept): (List<Text>, Text) = match stroke {
      :letter(choice) => {
        key = "{Char(letters[choice % letters.size])}"
        ([key], key)
      }
      :whole(choice) => {
        key = sequences[choice % sequences.size]
        ([key], key)
      }
      :broken(choice, place) => {
        key = sequences[choice % sequences.size]
        at = 1 + place % (key.size - 1)
        ([key[..at], key[at..]], if at == 1 { "\x1b" } else { "" })
      }
    }

    for part in parts { _ = player.press(part) }
    expect player.press("") == model.press(kept)
    expect player.app.snapshot() == model.app.snapshot()
  }
}
