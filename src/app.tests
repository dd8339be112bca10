// No slip of the finger loses a try.
import ./player { Player }

fn time_left(screen: Str) -> Int? { (try screen.lines()[1].cut_text("# time ").1).to_int() }

test "u takes back a restart, and then the moves before it" {
  var player = Player.new(5)
  start = player.press("")
  expect time_left(player.press("sddA")) == 27
  cut = player.settle()
  expect cut.contains(`\1/(3)  <:3)~`)
  expect player.press("r") == start and time_left(start) == 32
  expect player.press("ru") == cut

  whole = player.press("u")
  expect time_left(whole) == 29 and whole.contains(`\1/(3)┄┄~(E:>`)
  expect player.press("uuu") == start
  expect player.press("u") == start
}

test "u takes back Enter after a loss, and shows the same loss" {
  var player = Player.new(5)
  _ = player.press("SD")
  loss = player.settle()
  expect time_left(loss) == 21 and loss.contains("Enter to start again")
  expect time_left(player.press("\r")) == 32
  expect time_left(player.press("d")) == 31
  expect time_left(player.press("u")) == 32
  expect player.press("u") == loss

  going_on = player.press("u")
  expect time_left(going_on) == 25 and going_on.contains("Your piece:")
}

test "u takes back a restart after a win" {
  var player = Player.new(5)
  _ = player.press("sdWASdWSdWSD")
  win = player.settle()
  expect win.contains("Every dove is free!")
  expect player.press("ru") == win
}

test "a restart cancels a Space and a refusal, even at the start of a net" {
  var player = Player.new(5)
  start = player.press("")
  expect player.press(each(" r", "wr", "s r", "sar")) == start
}

test "the page of rules says that u takes back a restart" {
  var player = Player.new(5)
  expect player.press("?").contains("u or Backspace   take back a move or a restart")
}
