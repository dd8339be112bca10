import ./catalog
import ./layout { Row, line_at, list_rows }
import ./player { Player, keys_for, screen_after, win_in_20, win_in_22 }

const up = "\x1b[A"
const down = "\x1b[B"
const right = "\x1b[C"
const left = "\x1b[D"

fn marked_net(screen: Str) -> Int? {
  [row] = list_rows(screen).filter(row => row.starts_with("►")) else return none
  (try row.words().get(1)).to_int()
}

fn waiting_nets(screen: Str) -> List<Int> {
  waiting = list_rows(screen).filter(row => row.ends_with("waiting"))
  waiting.filter_map(row => row.trim_prefix("► ").cut(' ').0.to_int())
}

// Nets 1 and 5 have been cleared, and there's a step on net 6.
fn on_net_6() -> Player {
  var player = Player.new(1)
  _ = player.press("ddDnnnn{win_in_22}\rd")
  player
}

test "the list has each net's name, stars, best, par and waiting try" {
  var player = on_net_6()
  list = player.press("m")
  expect line_at(list, :list_heading).trim() == "2 cleared · 5 stars"
  expect list_rows(list)[..7] == [
    "1 The First Thread ★★★ best 4 par 4",
    "2 Lead Weights",
    "3 Thick and Thin",
    "4 The Way Across",
    "5 The Weak and the Strong ★★☆ best 22 par 20",
    "► 6 One Mouse Too Many waiting",
    "7 The Kitchen Garden",
  ]
}

test "par begins in the same column for bests of one to three digits" {
  var player = on_net_6()
  _ = player.press("m{right.repeat(3)}{up}\r")
  expect player.press("aaWSAdsSAdsWddSAdAsSwSwSwWawDaaaaDasssassdWAdddW").contains("You took 112")

  lines = player.press("ram").lines() + player.press(left.repeat(3) + up).lines()
  expect lines.filter(line => line.contains(" par ")) == [
    "      ► 35  Under the Banyan         ★★★ best 112  par 112  waiting",
    "         1  The First Thread         ★★★ best 4    par 4",
    "         5  The Weak and the Strong  ★★☆ best 22   par 20",
  ]
}

test "the heading counts nets that are out of view" {
  var player = Player.new(1)
  expect line_at(player.press("Dmddddd"), :list_heading).trim() == "1 cleared · 1 star"
}

test "a try is waiting if it isn't won and has something to take back" {
  (keys, is_waiting) =
    each(("", false), ("du", false), ("ddD", false), ("d", true), ("dadadad", true), ("ddDr", true))
  var player = Player.new(1)
  expect list_rows(player.press(keys + each("m", "nm")))[0].ends_with("waiting") == is_waiting
}

test "the mark moves by one and by ten, and Enter opens its net" {
  var player = on_net_6()
  expect marked_net(player.press("m{left}")) == 1 and marked_net(player.press(up)) == 1
  expect marked_net(player.press(right.repeat(3) + up)) == 30

  far = player.press("\r")
  expect far.contains("Net 30:") and far.contains("time 85")
  back = player.press("m{left}{left}{up.repeat(4)}\r")
  expect back.contains("Net 6:") and back.contains("time 27")
}

test "letters move the mark as arrows do" {
  (keys, net) = each((down, 31), ("sj", 32), ("wk", 28), ("dl", 50), ("ah", 10), ("SD", 41))
  var player = Player.new(30)
  expect marked_net(player.press("m{keys}")) == net
}

test "the mark stops at the last net, whose row fits on the screen" {
  var player = Player.new(Int.max_value())
  puzzle = player.app.level.puzzle
  list = player.press("{keys_for(puzzle.solution)}umwww" + each("d", "sssss"))
  record = "★★★ best {puzzle.par} par {puzzle.par}"
  expect list_rows(list).last() == "► {Int.max_value()} Under the Banyan {record} waiting"
}

test "each row has the name that its net has" {
  number = each(1..=27)
  expect catalog.title(number) == catalog.level(number).title
}

test "m, Esc and Enter on the player's own net go back to it as it was, without a Space" {
  var player = Player.unsaved(5)
  own_try = player.press(each("sd", win_in_20))
  expect player.press(each("msm", "ms\x1b", "m\r", "msw\n", " mm")) == own_try
}

test "keys that the list doesn't use do nothing there" {
  var player = on_net_6()
  (list, before) = (player.press("ms"), player.app.snapshot())
  for code in 0..128 {
    if "wasdhjklmq\x03\n\r\x1b".has(u8(code).lower_ascii()) { continue }
    expect player.press("{Char(u8(code))}") == list and player.app.snapshot() == before
  }
}

test "with a try at stake, Enter and q go back to it and ask" {
  var player = Player.unsaved(1)
  expect player.press("dm").contains("Not saving")
  asked = player.press(each("s\r", "q"))
  expect asked.contains("Leave this try?") and asked.contains("Net 1:") and asked.contains("time 6")
  expect player.press("y").contains("Net 2:") != player.has_quit()
}

test "the line of keys and the page of rules mention m" {
  var player = Player.new(1)
  expect line_at(player.press(""), :keys).contains("m nets")
  expect player.press("?").contains("m   open the list of nets")
}

test "the list's line of keys mentions x, and fits" {
  var player = Player.new(1)
  expect line_at(player.press("m"), :keys)
    == "up/down by 1 · left/right by 10 · Enter opens · x drops a try · m back · q quit"
}

test "x drops the try on the player's own net, which is then whole" {
  var player = Player.new(5)
  expect waiting_nets(player.press(each("sddAr", "sddA", "sddAa", "sddA ", "SD") + "m")) == [5]
  list = player.press(each("x", "X"))
  expect marked_net(list) == 5 and waiting_nets(list).is_empty()

  whole = player.press("m")
  expect whole == screen_after(5, "") and whole.contains("time 32") and player.press("u") == whole
  expect player.press("s").contains("time 31") and waiting_nets(player.press("m")) == [5]
}

test "x drops another net's try, and leaves the player and the other tries where they were" {
  var player = Player.new(4)
  expect waiting_nets(player.press("dnsddAndm")) == [4, 5, 6]
  list = player.press("{up}x")
  expect marked_net(list) == 5 and waiting_nets(list) == [4, 6]

  own = player.press("m")
  expect own.contains("Net 6:") and own.contains("time 27")
  whole = player.press("p")
  expect whole == screen_after(5, "") and player.press("u") == whole
  kept = player.press("p")
  expect kept.contains("Net 4:") and kept.contains("time 15")
  expect player.press("u").contains("time 16")
}

test "dropping a lost try keeps the best that was won in it" {
  var player = Player.new(5)
  expect player.press(win_in_22).contains("You took 22")
  loss = player.press("rSD")
  expect loss.contains("time 21") and loss.contains("Enter to start again")

  list = player.press("mX")
  expect list_rows(list)[4] == "► 5 The Weak and the Strong ★★☆ best 22 par 20"
  expect line_at(list, :list_heading).trim() == "1 cleared · 2 stars"
  whole = player.press("\r")
  expect whole.contains("time 32")
  expect whole.lines()[Row.fowler.at..] == screen_after(5, "").lines()[Row.fowler.at..]
  win = player.press(win_in_20)
  expect win.contains("New best!") and win.contains("★★★ best 20")
}

test "x does nothing on a net that isn't waiting, so a won net stays won" {
  var player = each(Player.new(1), Player.unsaved(1))
  _ = player.press("ddD")
  win = player.settle()
  for keys in ["m", down] {
    list = player.press(keys)
    expect player.press("x") == list
  }

  expect player.press("m") == win and player.press("u").contains("time 5")
}

test "outside the list, x drops nothing" {
  var player = Player.new(5)
  expect player.press("sddAx").contains("time 27")
  expect player.press(each("?x", "vx")).contains("time 27")
  expect player.press("u").contains("time 29")
}
