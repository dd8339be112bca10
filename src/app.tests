// No slip of the finger loses a try. Most of these games can't save, so their tries are at stake.
import ./catalog { Number }
import ./game { Game }
import ./layout { Row, line_at, time_left }
import ./player { Player, win_in_20 }

const question = "Leave this try? y leaves, any other key stays."

// Returns the same screen, with the question on its message line.
fn with_question(screen: Str) -> Text {
  var lines = screen.lines().map(line => copy line)
  lines[Row.message.at] = " ".repeat(17) + question
  lines.join("\n")
}

test "u takes back a restart, and then the moves before it" {
  var player = Player.unsaved(5)
  start = player.press("")
  expect time_left(player.press("sddA")) == 27
  cut = player.settle()
  expect cut.contains(`\1/(3)  <:3)~`)
  expect player.press("r") == start and time_left(start) == 32
  expect player.press("ru") == cut

  whole = player.press("u")
  expect time_left(whole) == 29 and whole.contains(`\1/(3)┄┄~(E:>`)
  expect player.press("uuu") == start
  expect player.press("u") == start
}

test "u takes back Enter after a loss, and shows the same loss" {
  var player = Player.unsaved(5)
  _ = player.press("SD")
  loss = player.settle()
  expect time_left(loss) == 21 and loss.contains("Enter to start again")
  expect time_left(player.press("\r")) == 32
  expect time_left(player.press("d")) == 31
  expect time_left(player.press("u")) == 32
  expect player.press("u") == loss

  going_on = player.press("u")
  expect time_left(going_on) == 25 and going_on.contains("Your piece:")
}

test "u takes back a restart after a win" {
  var player = Player.unsaved(5)
  _ = player.press(win_in_20)
  win = player.settle()
  expect win.contains("Every dove is free!")
  expect player.press("ru") == win
}

test "a restart cancels a Space and a refusal, even at the start of a net" {
  var player = Player.unsaved(5)
  start = player.press("")
  expect player.press(each(" r", "wr", "s r", "sar")) == start
}

test "the page of rules says that u takes back a restart" {
  var player = Player.unsaved(5)
  expect player.press("?").contains("u or Backspace   take back a move or a restart")
}

test "n asks before it leaves a try, and only y leaves" {
  var player = Player.unsaved(5).after("sddA")
  own_try = player.press("")
  expect own_try.contains("Net 5:") and time_left(own_try) == 27
  expect player.press("n") == with_question(own_try)
  expect player.press("d") == own_try
  expect player.press("nn") == own_try

  next = player.press("ny")
  expect next.contains("Net 6:") and time_left(next) == 28
  expect player.press("u") == next

  back = player.press("p")
  expect back.contains("Net 5:") and time_left(back) == 32 and not back.contains(question)
}

test "n and p ask before they leave a try, and y or Y does what was asked" {
  (key, number) = each(("n", 6), ("p", 4))
  var player = Player.unsaved(5).after(each("sddA", "sddAr", "SD")), fresh = Player.unsaved(number)
  own_try = player.press("")
  expect player.press(key) == with_question(own_try)
  expect player.press(each("y", "Y")) == fresh.press("")
}

test "q goes back to the try and asks, from the rules and the solution too" {
  var player = Player.unsaved(5).after(each("sddA", "sddAr"))
  own_try = player.press("")
  expect player.press(each("q", "vq", "?q")) == with_question(own_try) and not player.has_quit()
  _ = player.press("y")
  expect player.has_quit()
}

test "with nothing at stake, q and n act at once" {
  keys = each("w", "su", win_in_20, "r")
  expect Player.unsaved(5).after("{keys}q").has_quit()

  var player = Player.unsaved(5).after(keys)
  expect player.press("n").contains("Net 6:")
}

test "where there's no net to go to, p and n do nothing and don't ask" {
  var first = Player.unsaved(1)
  screen = first.press("dp")
  expect time_left(screen) == 6 and not screen.contains(question)

  var last = Player.unsaved(Int.max_value())
  own_try = last.press(player.keys_for(last.app.level.puzzle.solution[..1]))
  expect last.press("n") == own_try
}

test "asking cancels a Space, and y does nothing outside the question" {
  var player = Player.unsaved(5).after("sd")
  own_try = player.press("")
  expect player.press(each(" nx", " px", " qx", " ?qx", "y", "Y", "nxy")) == own_try
  expect not player.has_quit()
}

// Every ASCII key but Ctrl-C, and a few of each other kind.
fn all_keys() -> List<Text> {
  ascii = List.filled_by(128, code => "{Char(u8(code))}").filter(key => key != "\x03")
  ascii + ["\x1b[A", "\x1b[1;2C", "\x1b[1;5D", "\x1b[3~", "\x1bOP", "\x1b[Z", "é"]
}

// Each of these leaves an unfinished try on net 5, with nothing else on the screen.
const plain_tries: List<Text> = [
  "sddA",          // going on
  "sddAr",         // restarted
  "sddArdr",       // restarted twice
  "SD",            // lost
  "{win_in_20}u",  // a move from winning
  "{win_in_20}r",  // restarted after a win
]

// Each of these also leaves something on the screen that isn't part of the try.
const interrupted_tries: List<Text> = [
  "sddA ",   // about to gnaw
  "sddAa",   // refused
  "sddA?",   // reading the rules
  "sddAv",   // watching the solution
  "sddAms",  // in the list of nets
  "sddAm",   // in the list, with its own net marked
]

// They're all at stake in a game that can't save.
const tries_at_stake = plain_tries + interrupted_tries

// Returns each game that u can bring back, oldest first, and then the one that's being played.
fn trail(app: App) -> List<Game> {
  app.attempt.history.map(scene => scene.game) + [app.attempt.scene.game]
}

test "no key but undo takes anything from a try that's at stake" {
  keys = each(tries_at_stake)
  before = trail(Player.unsaved(5).after(keys).app)
  for key in all_keys().filter(key => not ["u", "U", "\x7f", "\x08"].has(key)) {
    player = Player.unsaved(5).after("{keys}{key}")
    expect not player.has_quit() and player.app.level.number == 5
    expect trail(player.app).first_items(before.size) == before
  }
}

test "every key but y only closes the question about leaving" {
  (keys, leave) = (each("sddA", "SD"), each("n", "p", "q"))
  for key in all_keys().filter(key => key.lower_ascii() != "y") {
    var player = Player.unsaved(5).after(keys)
    (own_try, before) = (player.press(""), trail(player.app))
    expect player.press(leave) == with_question(own_try)
    expect player.press(key) == own_try and trail(player.app) == before and not player.has_quit()
  }
}

// Shrinks the terminal, types these keys, and returns the screen once it's enlarged again.
fn Player.press_unseen(edit self, keys: Str, size: (Int, Int) = (60, 20)) -> Text {
  @resize(size)
  _ = @press(keys)
  @resize((80, 24))
  @press("")
}

test "keys do nothing while the terminal is too small, and aren't kept for later" {
  var player = Player.unsaved(5).after("sddA")
  own_try = player.press("")
  expect player.press_unseen(each("d", "drnyq")) == own_try and not player.has_quit()
}

test "q quits a terminal that's too small if no try is at stake" {
  var player = Player.unsaved(5).after(each("", "?", "v", "su", win_in_20))
  _ = player.press_unseen("q")
  expect player.has_quit()
}

test "the question can't be answered while the terminal is too small" {
  var player = Player.unsaved(5).after("sddAq")
  expect player.press_unseen("y").contains(question) and not player.has_quit()
  _ = player.press("y")
  expect player.has_quit()
}

// All that a key could change.
fn Player.state(self) -> (Number, List<Game>, Mode, Bool, Refusal?) {
  (@app.level.number, trail(@app), @app.mode, @app.has_teeth_bared, @app.refusal)
}

test "no key changes anything on any screen that's hidden, and only q with nothing at stake quits" {
  at_stake = tries_at_stake + ["sddAn", "sddAq", "sddAmx"]
  keys = each(at_stake + ["", " ", "w", "?", "v", "m", win_in_20])
  size = each((79, 24), (80, 23), (0, 0))
  start = Player.unsaved(5).after(keys)
  for key in all_keys() {
    var player = Player.of(start.app, can_save: false)
    _ = player.press_unseen(key, size)
    expect player.state() == start.state()
    expect player.has_quit() == (key.lower_ascii() == "q" and not at_stake.has(keys))
  }
}

test "keys work exactly when the net can be seen" {
  var player = Player.new(5, (each(79..=81), each(23..=25)))
  is_hidden = player.press("d").contains("Enlarge")
  player.resize((80, 24))
  expect time_left(player.press("d")) == if is_hidden { 31 } else { 30 }
}

test "a saved try is left without a question, and comes back just as it stood" {
  var player = Player.new(5)
  _ = player.press(each(plain_tries))
  (own_try, before) = (player.settle(), trail(player.app))
  (away, back) = each(("n", "p"), ("p", "n"))
  expect not player.press(away).contains("Net 5:")
  expect player.press(back) == own_try and trail(player.app) == before
}

test "a net that was left won, or with nothing to take back, opens afresh" {
  var player = Player.new(5)
  all_but_last_gnaw = win_in_20.trim_suffix("D")
  _ = player.press("{all_but_last_gnaw}np")
  expect time_left(player.press(each("Dnp", "uuuuuuuuuuunp"))) == 32
  expect player.app.attempt.history.is_empty()
}

test "a try is at stake if its last write fails, and y goes back to what was saved" {
  var player = Player.new(5)
  _ = player.press("sddA")
  player.saver.works = false
  expect player.press("d" + each("n", "p", "q")).contains(question) and not player.has_quit()
  expect time_left(player.press("xnyp")) == 27
}

test "once a write fails, every screen says so until a later move's write works" {
  var player = Player.new(5)
  player.saver.works = false
  _ = player.press("s" + each("", "?", "v"))
  expect player.wait(1).contains("Not saving")

  player.saver.works = true
  _ = player.press("x")
  expect player.wait(5).contains("Not saving")
  _ = player.press("d")
  expect not player.wait(1).contains("Not saving") and player.press("n").contains("Net 6:")
}

const drop_question = "Drop this try? y drops it, any other key keeps it."

// Nets 4 and 5 each have a saved try, and then a step on net 5 can't be saved.
fn with_failed_write() -> Player {
  var player = Player.new(4)
  _ = player.press("dnsddA")
  _ = player.wait(1)
  player.saver.works = false
  _ = player.press("d")
  _ = player.wait(1)
  player
}

test "while the game isn't saving, x asks about any waiting try, and y drops just that one" {
  (keys, marked, own_time, other_time) = each(("m", 5, 32, 15), ("mw", 4, 26, 16))
  var player = with_failed_write()
  list = player.press(keys)
  asked = player.press("x")
  expect line_at(asked, :list_question).trim() == drop_question
  expect asked.lines()[..Row.list_question.at] == list.lines()[..Row.list_question.at]

  dropped = player.press(each("y", "Y"))
  expect dropped.contains("► {marked} ") and dropped.count("waiting") == 1
  expect not dropped.contains(drop_question) and time_left(player.press("m")) == own_time
  expect time_left(player.press("py")) == other_time
}

test "every key but y only closes the question about dropping" {
  var asked = with_failed_write()
  list = asked.press(each("m", "mw"))
  expect asked.press("x").contains(drop_question)
  for key in all_keys().filter(key => key.lower_ascii() != "y") {
    var player = Player.of(asked.app, can_save: false)
    expect player.press(key) == list and not player.has_quit()
    expect player.app.snapshot() == asked.app.snapshot()
  }
}

test "x asks if the last move's write turns out to have failed" {
  var player = Player.new(5)
  _ = player.press("sdd")
  player.saver.works = false
  expect player.press("Amx").contains(drop_question)

  // Its older, saved try is dropped too, so leaving a new one by y doesn't bring that back.
  expect time_left(player.press("ymsnyp")) == 32
}
