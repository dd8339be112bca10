// A Session runs the view with no terminal.

// Returns the text on the screen after these keys are typed.
fn screen_after(keys: Str, size: (Int, Int) = (80, 24)) -> Text {
  var app = App.new(), session = ui.Session.new(size)
  session.send_keys(keys)
  frame = session.render((edit provider) => with ui.View = edit provider { show(edit app) })
  frame.text()
}

test "the net is drawn with its doves, weights, pegs and cords" {
  expect screen_after("").contains(`•┄┄┄┄┄┄┄\2/══════(1)┄┄┄┄┄┄┄•`)
  expect screen_after("").contains("~(E:>┄┄┄┄┄┄•━━━━━━━━•┄┄┄┄┄┄┄[▼]")
}

test "arrows, WASD and HJKL all run" {
  expect screen_after(each("\x1b[C", "d", "l")).contains("[▼]┄┄┄┄┄~(E:>")
}

test "a terminal that's too small says so" {
  expect screen_after("", each((79, 24), (80, 23))).contains("Enlarge to 80x24")
}

test "Shift or Space makes a direction gnaw" {
  screen = screen_after(each("\x1b[1;2C", "D", "L", " \x1b[C", " d"))
  expect screen.contains("~(E:>     ~•") and screen.contains("time 38")
}

test "Space gnaws just once, and a second Space cancels it" {
  expect screen_after(" ").contains("Gnaw which way?")
  expect screen_after("  d").contains("time 39")
  expect screen_after(" ds").contains("time 37")
}

test "a refused move says why, until the next one" {
  expect screen_after("w").contains("There's no cord that way.")
  expect not screen_after("wd").contains("There's no cord that way.")
}

test "the sums for the mouse's piece are shown" {
  expect screen_after("").contains("Your piece: 2 pegs · strength 2 · weight 1 + 1 for you")
}

test "a piece that lifts leaves the screen" {
  screen = screen_after("SdSdsA")
  expect screen.contains("Every dove is free!") and not screen.contains(`\2/`)
}
