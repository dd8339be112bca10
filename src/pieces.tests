import ./sketch

// Returns a ^ for each knot that lifts and a _ for each that doesn't.
fn lifting(drawing: Str) -> Text {
  drawn = sketch.read(drawing)
  survey(drawn.net, drawn.mouse).map(piece => if piece.lifts() { "^" } else { "_" }).join("")
}

test lifting {
  "Pm    d2----w2"       => "_^^"  // Just strong enough.
  "Pm    d2----w3"       => "___"
  "Pm    d9----P"        => "___"   // No strength pulls out a peg.
  "Pm    d1w3--o-----d2" => "_^^^"  // The strong dove carries the weak one.
  "Pm    d1w3  o-----d2" => "__^^"
  "m-----d2----w2"       => "___"  // The mouse tips the balance.
  "m-----d3----w2"       => "^^^"
  "m     o     w1"       => "_^_"  // A bare scrap blows away, unless she's on it.
}

test "a piece stays whole while any way round is left" {
  var drawn = sketch.read("""
    Pm----o
    |     |
    o-----d1
    """)
  drawn.net.cut(0)
  expect survey(drawn.net, 0).all(piece => piece.pegs == 1 and piece.has_mouse)
  drawn.net.cut(1)
  expect survey(drawn.net, 0).map(piece => piece.lifts()) == [false, true, true, true]
}
