// These tests start the real main again and again on a simulated machine, to see what it keeps.
import file_details
import io
import extra/tui
import server/scenarios { HostProcess, becomes_true, start_command }
import ./main
import ./player { Player, sequences }
import ./save_file

const saved_folder = "/home/ann/.local/share/mouse-net"
const saved_file = "/home/ann/.local/share/mouse-net/progress"
const rules = "Press any key to play."
const leaves_screen = "\x1b[?1049l"

fn at_home(scene: fn()) {
  scenarios.run(main.main, autostart: false, settings: ["HOME=/home/ann"], scene)
}

// One run of the game, on a terminal of its own.
type Visit { process: HostProcess }

fn Visit.screen(self) -> Text {
  var pane = tui.Pane.new(80, 24, 0)
  _ = pane.push(@process.terminal_output().bytes)
  pane.frame(0).text()
}

// Types the keys, and checks that the screen then has each of these texts. Returns the screen.
fn Visit.press(self, keys: Str, expected: [Str]) -> ignorable Text {
  @process.type_text(keys)
  scenarios.wait(200ms)
  screen = @screen()
  for text in expected { expect screen.contains(text) }
  screen
}

// Types keys that end the game, and returns what it prints once it has left the screen.
fn Visit.end(self, keys: Str, exit_code: Int = 0) -> ignorable Text {
  @process.type_text(keys)
  expect @process.wait_for_exit(1s) == exit_code
  @screen().trim()
}

fn launch(arguments: Str, expected: [Str]) -> Visit {
  game = Visit { process: start_command(arguments, has_terminal: true) }
  game.press("", expected)
  game
}

test "the game comes back to the net that was left, with its try and the bests" with scenarios {
  at_home(() => {
    first = launch("", [rules])
    first.press("xddD", ["New best!", "★★★ best 4"])
    first.press("\rs", ["Net 2:", "time 17"])
    expect first.end("q") == "" and scenarios.read_file_bytes(saved_file) is not none

    again = launch("", ["Net 2:", "time 17"])
    again.press("u", ["time 18"])
    whole = again.press("p", ["Net 1:", "time 7", "★★★ best 4"])
    expect again.press("u", []) == whole
  })
}

test "a best outlasts undo and Ctrl-C" with scenarios {
  at_home(() => {
    first = launch("--net 5", [])
    first.press("swsdWASdWSdWSD", ["New best!", "★★☆ best 22"])
    first.press("rswswswswsdWASdWSdWSD", ["★☆☆ You took 28", "Your best is 22.", "★★☆ best 22"])
    first.press("rsdWASdWSdWSD", ["New best!", "★★★ best 20"])
    expect first.end("u\x03", exit_code: 130) == ""
    launch("", ["Net 5:", "time 14", "best 20"]).press("D", ["Your best is 20."])
  })
}

test "each net keeps its try, restarts included" with scenarios {
  at_home(() => {
    first = launch("--net 5", [])
    first.press("sddArs", ["time 31"])
    first.press("n", ["Net 6:", "time 28"])
    first.press("d", ["time 27"])
    first.press("p", ["Net 5:", "time 31"])
    first.end("q")

    second = launch("", ["Net 5:", "time 31"])
    second.press("u", ["time 32"])
    second.press("u", ["time 27", "(3)  <:3)~"])
    second.end("q")
    launch("--net 6", ["Net 6:", "time 27"]).press("u", ["time 28"])
  })
}

test "a lost try comes back, and a kill loses nothing that's a second old" with scenarios {
  at_home(() => {
    first = launch("--net 5", [])
    first.press("SD", ["time 21", "Enter to start again"])
    scenarios.wait(2s)
    loss = first.screen().lines()[20..].join("\n")
    first.end("q")

    second = launch("", ["time 21", loss])
    second.press("u", ["time 25", "Your piece:"])
    second.press("v", [])
    scenarios.wait(8s)
    expect second.screen().contains("time 12")
    expect not second.press("x", ["time 25"]).contains("best")
    second.press("d", [])
    second.process.signal(:kill)
    expect not launch("", ["time 24"]).screen().contains("Not saving")
  })
}

test "a dropped try doesn't come back after a kill or Ctrl-C" with scenarios {
  at_home(() => {
    first = launch("--net 5", [])
    first.press("sddAndm\x1b[Ax", ["► 5 "])
    scenarios.wait(2s)
    first.process.signal(:kill)

    second = launch("", ["Net 6:", "time 27"])
    waiting = second.press("m", []).lines().filter(line => line.contains("waiting"))
    expect waiting.size == 1 and waiting[0].contains("► 6 ")
    second.end("x\x03", exit_code: 130)

    third = launch("", ["Net 6:", "time 28"])
    third.press("u", ["time 28"])
    expect not third.press("m", ["► 6 "]).contains("waiting")
  })
}

test "a try that's dropped while a slow disk is still writing it stays dropped" with scenarios {
  at_home(() => {
    game = launch("--net 5", [])
    scenarios.set_disk_fault(:slow(300ms))
    game.process.type_text("sddAmx" + each("\x03", "q", "mnp\x03"))
    expect game.process.wait_for_exit(30s) is not none
    scenarios.set_disk_fault(:ok)
    expect not launch("", ["Net 5:", "time 32"]).press("m", ["► 5 "]).contains("waiting")
  })
}

test "a drop whose write fails doesn't come back, and is saved once the disk works" with scenarios {
  at_home(() => {
    game = launch("--net 5", [])
    game.press("sddAm", ["waiting"])
    scenarios.set_disk_fault(each(:full, :error))
    expect not game.press("x", ["Not saving"]).contains("waiting")
    game.press("msn", ["Leave this try?"])
    game.press("yp", ["Net 5:", "time 32"])
    scenarios.set_disk_fault(:ok)
    expect game.end("q") == ""
    expect not launch("", ["time 32"]).press("m", ["► 5 "]).contains("waiting")
  })
}

test "a second game starts from what's saved, and never saves" with scenarios {
  at_home(() => {
    first = launch("--net 5", [])
    first.press("sddA", [])
    second = launch("", ["Net 5:", "time 27", "Not saving"])
    second.press("d", ["time 26"])
    second.press("q", ["Leave this try?"])
    expect second.end("y").contains("mouse-net: another game is using it")
    first.end("q")
    expect not launch("", ["time 27"]).screen().contains("Not saving")
  })
}

test "a damaged folder is left untouched, and the game starts as new" with scenarios {
  at_home(() => {
    launch("--save kept --net 1", []).end("ddDq")
    scenarios.write_file("kept/progress", "hello")

    game = launch("--save kept", [rules, "Not saving"])
    expect not game.press("x", ["Net 1:", "Not saving"]).contains("best")
    game.press(each("dn", "dm\x1b[B\r"), ["Leave this try?", "Net 1:", "time 6"])
    game.press("y", ["Net 2:"])
    expect game.end("q").lines() == [
      "Couldn't save in kept: what's saved there is damaged.",
      "To come back to this net, add --net 2",
    ]
    expect scenarios.read_file("kept/progress") == "hello"
  })
}

// Returns the saved file from another folder, where net 1 has been cleared.
fn make_backup() -> List<u8> {
  launch("--save other --net 1", []).end("ddDq")
  scenarios.read_file_bytes("other/progress") else panic("it wasn't saved")
}

const after_restore = [
  "Couldn't save in /home/ann/.local/share/mouse-net: something else has changed its saved file.",
  "To come back to this net, add --net 2",
]

test "a backup that's restored during a game is left untouched" with scenarios {
  at_home(() => {
    (backup, game) = (make_backup(), launch("--net 2", ["time 18"]))
    scenarios.write_file(saved_file, backup)
    expect game.end("q").replace("\n", "") == after_restore.join("")
    expect scenarios.read_file_bytes(saved_file) == backup
    launch("", []).press("m", ["1 cleared · 3 stars"])
  })
}

test "a move after a backup is restored shows that the game has stopped saving" with scenarios {
  at_home(() => {
    (backup, game) = (make_backup(), launch("--net 2", ["time 18"]))
    scenarios.write_file(saved_file, backup)
    game.press("d", ["time 17", "Not saving"])
    game.press("u", ["time 18", "Not saving"])
    game.press("d", ["time 17", "Not saving"])
    game.press("q", ["Leave this try?"])
    expect game.end("y").replace("\n", "") == after_restore.join("")
    expect scenarios.read_file_bytes(saved_file) == backup
  })
}

test "a try is at stake once the file that held it has been replaced" with scenarios {
  at_home(() => {
    (backup, game) = (make_backup(), launch("--net 2", []))
    game.press("d", ["time 17"])
    scenarios.write_file(saved_file, backup)
    game.press(each("q", "n", "p", "ms\r"), ["Leave this try?", "Not saving", "time 17"])
    expect scenarios.read_file_bytes(saved_file) == backup
  })
}

test "a saved file that's removed during a game is written again" with scenarios {
  at_home(() => {
    game = launch("--net 1", [])
    game.press("ddDnnnns", ["Net 5:", "time 31"])
    scenarios.remove_file(saved_file)
    expect not game.press("d", ["time 30"]).contains("Not saving")
    expect game.end("q") == ""
    launch("", ["Net 5:", "time 30"]).press("m", ["1 cleared · 3 stars"])
  })
}

test "q doesn't ask about a best that isn't saved" with scenarios {
  at_home(() => {
    _ = launch("--net 1", [])
    second = launch("", ["Not saving"])
    second.press("ddD", ["New best!"])
    expect second.end("q").starts_with("Couldn't save")
  })
}

test "a game plays on if its folder is an ordinary file" with scenarios {
  at_home(() => {
    scenarios.write_file("notes", "hello")
    game = launch("--save notes --net 5", ["Not saving"])
    game.press("sddAn", ["Leave this try?"])
    game.press("x", [])
    game.process.resize(60, 20)
    game.press("", ["Enlarge to 80x24"])
    game.press("q", ["Enlarge to 80x24"])
    expect game.process.exit_code() is none and scenarios.read_file("notes") == "hello"
  })
}

test "the list waits while the terminal is too small, and q there quits a saved try"
    with scenarios {
  at_home(() => {
    game = launch("--net 5", [])
    list = game.press("sddAm", ["► 5 "])
    game.process.resize(60, 20)
    game.press("", ["Enlarge to 80x24"])
    game.press("sm", [])
    game.process.resize(80, 24)
    expect game.press("", []) == list

    game.process.resize(60, 20)
    game.press("", ["Enlarge to 80x24"])
    game.end("q")
    _ = launch("", ["time 27"])
  })
}

// The simulated disk can take a second to answer a call that it had stalled.
fn end_stall(next: scenarios.DiskFault) {
  scenarios.set_disk_fault(next)
  scenarios.wait(2s)
}

// Types these keys a fifth of a second apart.
fn Visit.tap(self, keys: Str) {
  for key in keys.chars { @press("{key}", []) }
}

// Shrinks the terminal, types these keys, and enlarges it half a second later.
fn Visit.tap_unseen(self, keys: Str) {
  @process.resize(60, 20)
  @press("", ["Enlarge to 80x24"])
  @tap(keys)
  scenarios.wait(300ms)
  @process.resize(80, 24)
  @press("", [])
}

test "keys typed behind Enlarge on a slow disk don't drop a try later" with scenarios {
  at_home(() => {
    game = launch("--net 5", [])
    scenarios.set_disk_fault(:slow(1s))
    game.tap("sddAm")
    game.tap_unseen("xx")
    scenarios.wait(8s)
    game.press("", ["► 5 ", "waiting"])
    game.press("m", ["time 27"])
    game.end("q")
    scenarios.set_disk_fault(:ok)
    _ = launch("", ["Net 5:", "time 27"])
  })
}

test "nor do they move, restart or leave it" with scenarios {
  at_home(() => {
    game = launch("--net 5", [])
    scenarios.set_disk_fault(:slow(1s))
    game.tap("sddA")
    game.tap_unseen(each("\rd", "nmx", "ndr"))
    scenarios.wait(8s)
    game.press("", ["Net 5:", "time 27"])
    game.press("u", ["time 29"])
  })
}

type Stroke = seen(u8) | unseen(u8) | let_disk_catch_up
type Strokes = List<Stroke> where it.size <= 12

// The model has an instant disk, and only gets the keys that were typed while the game was in view.
test "what's saved is just what the keys typed in view lead to, however slow the disk is" (
  strokes: Strokes,
) with scenarios {
  keys = "sdnx\rmpurA"
  at_home(() => {
    game = launch("--net 5", [])
    var model = Player.new(5)
    scenarios.set_disk_fault(:stalled(saved_folder))
    game.tap("sd")
    _ = model.press("sd")
    for stroke in strokes {
      match stroke {
        :seen(choice) => {
          key = "{Char(keys[choice % keys.size])}"
          game.tap(key)
          _ = model.press(key)
        }
        :unseen(choice) => game.tap_unseen(keys[choice % keys.size..].first_bytes(3))
        :let_disk_catch_up => {
          end_stall(:ok)
          scenarios.set_disk_fault(:stalled(saved_folder), optional: true)
        }
      }
    }

    game.tap("\x03")
    end_stall(:ok)
    expect game.end("", exit_code: 130) == ""
    saved = scenarios.read_file_bytes(saved_file) else panic("it wasn't saved")
    expect save_file.decode(saved) == model.app.snapshot()
  })
}

test "hidden keys do nothing behind a hidden q that turns out to have a try at stake"
    with scenarios {
  at_home(() => {
    game = launch("--net 5", [])
    scenarios.set_disk_fault(:stalled(saved_folder))
    game.tap("sddA")
    game.tap_unseen("qdry")
    end_stall(:full)
    expect not game.press("", ["time 27", "Not saving"]).contains("Leave this try?")
  })
}

test "nor do they while the game waits for its first write" with scenarios {
  at_home(() => {
    scenarios.set_disk_fault(:slow(1s))
    game = launch("--net 5", [])
    game.tap("s")
    game.tap_unseen("dd")
    expect becomes_true(20s, () => game.screen().contains("time"))
    game.press("", ["time 31"])
  })
}

test "Ctrl-Z waits for the disk and then suspends, hidden or not, and drops the keys behind it"
    with scenarios {
  at_home(() => {
    game = launch("--net 5", [])
    scenarios.set_disk_fault(:stalled(saved_folder))
    game.tap("sddA")
    if each(true, false) { game.tap("\x1amx") } else { game.tap_unseen("\x1amx") }
    expect not game.process.terminal_output().contains(leaves_screen)
    end_stall(:ok)
    expect game.process.terminal_output().contains(leaves_screen)
    game.press("", ["time 27"])
    game.press("u", ["time 29"])
  })
}

test "an arrow that arrives in two parts is lost, and gnaws nothing" with scenarios {
  at_home(() => {
    game = launch("--net 5", [])
    game.press("sd", [])
    scenarios.wait(1s)
    before = game.press("", ["time 30"])
    for (first, late) in [("\x1b", "[A"), ("\x1b", "OA"), ("\x1b", "[1;2A"), ("\x1b[", "A")] {
      game.press(first, [])
      expect game.press(late, []) == before
    }

    game.press("m", ["► 5 "])
    game.press("\x1b", [])
    expect game.press("[A", []) == before
    game.press("\x1b[A", ["time 29"])
    game.press("u", ["time 30"])
    game.press("\x1b", [])
    game.press("A", ["time 28"])
  })
}

test "wherever a key breaks, its late part does nothing, and the next key works" with scenarios {
  at_home(() => {
    game = launch("--net 5", [])
    game.press("sd", [])
    scenarios.wait(1s)
    before = game.press("", ["time 30"])
    sequence = each(sequences)
    pause = each(80ms, 1100ms)  // The library waits 50 ms for some keys' rest, and 1 s for others'.
    for at in 1..sequence.size {
      game.process.type_text(sequence[..at])
      scenarios.wait(pause)
      expect game.press(sequence[at..], []) == before
      game.press("d", ["time 29"])
      game.press("u", ["time 30"])
    }
  })
}

test "a key whose bytes come one by one, but in time, acts as a whole one" with scenarios {
  at_home(() => {
    game = launch("--net 5", [])
    game.press("sd", [])
    (sequence, left) = each(("\x1b[A", 29), ("\x1bOA", 29), ("\x1b[1;2D", 28))
    for byte in sequence.bytes {
      game.process.type_bytes([byte])
      scenarios.wait(5ms)
    }

    game.press("", ["time {left}"])
  })
}

test "Ctrl-Z and Ctrl-C work in the middle of a broken key" with scenarios {
  at_home(() => {
    game = launch("--net 5", [])
    game.tap("sd\x1b[\x1a")
    expect game.process.terminal_output().contains(leaves_screen)
    expect becomes_true(5s, () => game.screen().contains("time 30"))  // It's soon resumed.
    game.press("A", ["time 30"])
    game.tap("\x1bO")
    expect game.end("\x03", exit_code: 130) == ""
  })
}

test "q asks if the last move's write fails, and the next move's write is tried" with scenarios {
  at_home(() => {
    game = launch("--net 5", [])
    scenarios.set_disk_fault(each(:full, :error))
    game.press("sq", ["Leave this try?", "Not saving"])
    scenarios.set_disk_fault(:ok)
    game.press("x", ["Not saving"])
    expect not game.press("d", []).contains("Not saving")
    game.process.signal(:kill)
    _ = launch("", ["time 30"])
  })
}

// The clock, the sums and the message, which don't depend on how far the animations have got.
fn still_parts(screen: Str) -> List<Text> {
  lines = screen.lines()
  [copy lines[1].cut_text(" time ").1 else "", copy lines[20], copy lines[21]]
}

type Choices = List<u8> where it.size <= 16

test "keys that needn't wait show at once while the disk has hung, and are saved later" (
  choices: Choices,
) with scenarios {
  keys = "wasdwasdWASD ur?"
  at_home(() => {
    game = launch("--net 5", [])
    scenarios.set_disk_fault(:stalled(saved_folder))
    var model = Player.new(5)
    for key in ["s", "d"] + choices.map(choice => "{Char(keys[choice % keys.size])}") + ["x"] {
      expect still_parts(game.press(key, [])) == still_parts(model.press(key))
    }

    end_stall(:ok)
    expect game.end("q") == ""
    time_left = if model.app.attempt.is_won() {
      32
    } else {
      model.app.attempt.scene.game.ticks_left
    }

    _ = launch("", ["time {time_left}"])
  })
}

test "Ctrl-C waits for a very slow disk, and prints nothing once all is saved" with scenarios {
  at_home(() => {
    game = launch("--net 5", [])
    scenarios.set_disk_fault(:slow(3s))
    game.press("s", [])
    game.process.type_text("d\x03")
    expect game.process.wait_for_exit(1m) == 130
    expect game.screen().trim() == ""
    scenarios.set_disk_fault(:ok)
    _ = launch("", ["Net 5:", "time 30"])
  })
}

test "a signal loses nothing, even on a slow disk" with scenarios {
  at_home(() => {
    game = launch("--net 5", [])
    scenarios.set_disk_fault(:slow(300ms))
    game.process.type_text("sddA")
    expect becomes_true(5s, () => game.screen().contains("time 27"))
    game.process.signal(each(:term, :hup))
    expect game.process.wait_for_exit(5s) is not none
    scenarios.set_disk_fault(:ok)
    _ = launch("", ["time 27"])
  })
}

test "whenever it's killed or the power or the disk fails, what's saved still opens"
    with scenarios {
  at_home(() => {
    launch("--net 1", []).end("ddDnnnnsq")
    simulate(() => {
      game = start_command("", has_terminal: true)
      for keys in ["d", "d", "Aq", "y"] {
        game.type_text(keys)
        scenarios.wait(100ms)
      }

      game.signal(:kill)
    })

    again = launch("", ["Net 5:"])
    screen = again.screen()
    expect [31, 30, 29, 27].any(ticks => screen.contains("time {ticks}"))
    expect not screen.contains("Not saving")
    again.press("m", ["1 cleared · 3 stars"])
  })
}

// Returns the path of every file on the machine.
fn files_written() -> List<Text> { scenarios.main_host().edit_disk(disk => disk.files.keys()) }

test "XDG_DATA_HOME is used before HOME, and --save before both" with scenarios {
  (option, file) = each(("", "/data/mouse-net/progress"), (" --save /kept", "/kept/progress"))
  settings = ["HOME=/home/ann", "XDG_DATA_HOME=/data"]
  scenarios.run(main.main, autostart: false, settings: settings, () => {
    launch("--net 5{option}", []).end("sq")
    expect files_written() == [file]
  })
}

test "a game with no folder to save in says so, and how to come back" with scenarios {
  scenarios.run(main.main, autostart: false, () => {
    expect launch("--net 5", ["Not saving"]).end("q").lines() == [
      "Couldn't save in any folder: HOME isn't set, and --save didn't name one.",
      "To come back to this net, add --net 5",
    ]
  })
}

test "the page of rules only comes up by itself once, even if q was pressed on it" with scenarios {
  at_home(() => {
    expect launch("", [rules]).end("q") == ""
    expect not launch("", ["Net 1:", "time 7"]).screen().contains(rules)
  })
}

test "the folder can be a link" with scenarios {
  at_home(() => {
    _ = make_backup()
    scenarios.main_host().run_function(() => file_details.make_symlink("other", "linked"))
    expect launch("--save linked --net 5", []).end("sq") == ""
    launch("--save other", ["Net 5:", "time 31"]).press("m", ["1 cleared · 3 stars"])
  })
}

test "a saved file that's a link to another folder is left untouched" with scenarios {
  at_home(() => {
    backup = make_backup()
    scenarios.main_host().run_function(() => {
      io.make_folders("kept")
      file_details.make_symlink("../other/progress", "kept/progress")
    })

    game = launch("--save kept --net 5", ["time 32", "Not saving"])
    expect game.end("q").starts_with("Couldn't save in kept: access is denied.")
    expect scenarios.read_file_bytes("other/progress") == backup
    expect scenarios.main_host().run_function(() => file_details.link_target("kept/progress"))
      == "../other/progress".bytes
  })
}

test "a saved file that's replaced by a copy of itself is still the game's own" with scenarios {
  at_home(() => {
    game = launch("--net 5", [])
    game.press("s", [])
    scenarios.wait(1s)
    saved = scenarios.read_file_bytes(saved_file) else panic("it wasn't saved")
    scenarios.remove_file(saved_file)
    scenarios.write_file(saved_file, saved)
    expect not game.press("d", ["time 30"]).contains("Not saving")
    expect game.end("q") == ""
    _ = launch("", ["time 30"])
  })
}

test "a game whose file has been replaced leaves the folder free for a new game" with scenarios {
  at_home(() => {
    (backup, first) = (make_backup(), launch("--net 2", []))
    scenarios.wait(1s)
    scenarios.write_file(saved_file, backup)
    first.press("d", ["Not saving"])

    second = launch("--net 5", ["time 32"])
    expect not second.screen().contains("Not saving") and second.end("sq") == ""
    first.end("qy")
    launch("", ["Net 5:", "time 31"]).press("m", ["1 cleared · 3 stars"])
  })
}

test "n waits for a slow disk, and the key behind it then acts on the next net" with scenarios {
  at_home(() => {
    game = launch("--net 5", [])
    scenarios.set_disk_fault(:slow(1s))
    game.process.type_text("sddAnd")
    scenarios.wait(300ms)
    game.press("", ["Net 5:", "time 27"])
    scenarios.wait(10s)
    game.press("", ["Net 6:", "time 27"])
    expect game.end("q") == ""
    scenarios.set_disk_fault(:ok)
    launch("", ["Net 6:", "time 27"]).press("p", ["Net 5:", "time 27"])
  })
}

test "a solution plays on while the game is hidden" with scenarios {
  at_home(() => {
    game = launch("--net 2", [])
    game.press("dv", [])
    game.process.resize(60, 20)
    scenarios.wait(6s)
    game.process.resize(80, 24)
    game.press("", ["time 7", "Here's one way, in 11."])
    game.press("x", ["time 17"])
  })
}
