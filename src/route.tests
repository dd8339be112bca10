import ./sketch

// Returns the route as the game's keys: WASD runs, and a capital gnaws.
fn keys_for(drawing: Str, cuts: [Size]) -> Text? {
  drawn = sketch.read(drawing)
  moves = try find(drawn.net, drawn.mouse, cuts)
  moves
    .map(move => {
      keys = if move.action is :gnaw { "WSAD" } else { "wsad" }
      "{Char(keys[Int(move.direction)])}"
    })
    .join("")
}

test "she crosses a cord before cutting it, if there's more to cut beyond" {
  expect keys_for("Pm----d1w1--P", [0, 1]) == "dAdA"
}

test "she doesn't ride off with one dove while another is trapped" {
  expect keys_for("d1----P-----d1m", [0, 1]) == "aAD"
}

test "she steps off a piece that can't carry her as well" {
  expect keys_for("P-----d2w1m", [0]) == "A"
  expect keys_for("P-----d1w1m", [0]) == "aD"
}

test "there's no route to a cord that she can't reach" {
  expect keys_for("Pm    P-----d1", [0]) is none
}
