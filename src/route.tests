import ./player { keys_for }
import ./sketch

// Returns the route as the game's keys: WASD runs, and a capital gnaws.
fn route_keys(drawing: Str, cuts: [Size]) -> Text? {
  drawn = sketch.read(drawing)
  keys_for(try find(drawn.net, drawn.mouse, cuts))
}

test "she crosses a cord before cutting it, if there's more to cut beyond" {
  expect route_keys("Pm----d1w1--P", [0, 1]) == "dAdA"
}

test "she doesn't ride off with one dove while another is trapped" {
  expect route_keys("d1----P-----d1m", [0, 1]) == "aAD"
}

test "she steps off a piece that can't carry her as well" {
  expect route_keys("P-----d2w1m", [0]) == "A"
  expect route_keys("P-----d1w1m", [0]) == "aD"
}

test "there's no route to a cord that she can't reach" {
  expect route_keys("Pm    P-----d1", [0]) is none
}
