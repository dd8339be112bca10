// A Session runs the view with no terminal.

// Returns the text on the screen after these keys are typed.
fn screen_after(keys: Str, size: (Int, Int) = (80, 24)) -> Text {
  var app = App.new(), session = ui.Session.new(size)
  session.send_keys(keys)
  frame = session.render((edit provider) => with ui.View = edit provider { show(edit app) })
  frame.text()
}

test "the net is drawn with its doves, weights, pegs and cords" {
  expect screen_after("").contains(`•┄┄┄┄┄┄┄\2/══════(1)┄┄┄┄┄┄┄•`)
  expect screen_after("").contains("~(E:>┄┄┄┄┄┄•━━━━━━━━•┄┄┄┄┄┄┄[▼]")
}

test "arrows, WASD and HJKL all run" {
  expect screen_after(each("\x1b[C", "d", "l")).contains("[▼]┄┄┄┄┄~(E:>")
}

test "a terminal that's too small says so" {
  expect screen_after("", each((79, 24), (80, 23))).contains("Enlarge to 80x24")
}
