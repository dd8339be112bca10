// Keys that are typed behind "Enlarge to 80x24" do nothing, then or later.
import server/scenarios { becomes_true }
import /src/player { Player }
import /src/save_file
import ./visit { at_home, end_stall, launch, saved_file, saved_folder }

test "the list waits while the terminal is too small, and q there quits a saved try"
    with scenarios {
  at_home(() => {
    game = launch("--net 5", [])
    list = game.press("sddAm", ["► 5 "])
    game.process.resize(60, 20)
    game.press("", ["Enlarge to 80x24"])
    game.press("sm", [])
    game.process.resize(80, 24)
    expect game.press("", []) == list

    game.process.resize(60, 20)
    game.press("", ["Enlarge to 80x24"])
    game.end("q")
    _ = launch("", ["time 27"])
  })
}

test "a solution plays on while the game is hidden" with scenarios {
  at_home(() => {
    game = launch("--net 2", [])
    game.press("dv", [])
    game.process.resize(60, 20)
    scenarios.wait(6s)
    game.process.resize(80, 24)
    game.press("", ["time 7", "Here's one way, in 11."])
    game.press("x", ["time 17"])
  })
}

test "keys typed behind Enlarge on a slow disk don't drop a try later" with scenarios {
  at_home(() => {
    game = launch("--net 5", [])
    scenarios.set_disk_fault(:slow(1s))
    game.tap("sddAm")
    game.tap_unseen("xx")
    scenarios.wait(8s)
    game.press("", ["► 5 ", "waiting"])
    game.press("m", ["time 27"])
    game.end("q")
    scenarios.set_disk_fault(:ok)
    _ = launch("", ["Net 5:", "time 27"])
  })
}

test "keys typed behind Enlarge on a slow disk don't move, restart or leave a try" with scenarios {
  at_home(() => {
    game = launch("--net 5", [])
    scenarios.set_disk_fault(:slow(1s))
    game.tap("sddA")
    game.tap_unseen(each("\rd", "nmx", "ndr"))
    scenarios.wait(8s)
    game.press("", ["Net 5:", "time 27"])
    game.press("u", ["time 29"])
  })
}

test "keys typed behind Enlarge do nothing while the game waits for its first write"
    with scenarios {
  at_home(() => {
    scenarios.set_disk_fault(:slow(1s))
    game = launch("--net 5", [])
    game.tap("s")
    game.tap_unseen("dd")
    expect becomes_true(20s, () => game.screen().contains("time"))
    game.press("", ["time 31"])
  })
}

test "hidden keys do nothing behind a hidden q that turns out to have a try at stake"
    with scenarios {
  at_home(() => {
    game = launch("--net 5", [])
    scenarios.set_disk_fault(:stalled(saved_folder))
    game.tap("sddA")
    game.tap_unseen("qdry")
    end_stall(:full)
    expect not game.press("", ["time 27", "Not saving"]).contains("Leave this try?")
  })
}

type Stroke = seen(u8) | unseen(u8) | let_disk_catch_up
type Strokes = List<Stroke> where it.size <= 12

// The model has an instant disk, and only gets the keys that were typed while the game was in view.
test "what's saved is just what the keys typed in view lead to, however slow the disk is" (
  strokes: Strokes,
) with scenarios {
  keys = "sdnx\rmpurA"
  at_home(() => {
    game = launch("--net 5", [])
    var model = Player.new(5)
    scenarios.set_disk_fault(:stalled(saved_folder))
    game.tap("sd")
    _ = model.press("sd")
    for stroke in strokes {
      match stroke {
        :seen(choice) => {
          key = "{Char(keys[choice % keys.size])}"
          game.tap(key)
          _ = model.press(key)
        }
        :unseen(choice) => game.tap_unseen(keys[choice % keys.size..].first_bytes(3))
        :let_disk_catch_up => {
          end_stall(:ok)
          scenarios.set_disk_fault(:stalled(saved_folder), optional: true)
        }
      }
    }

    game.tap("\x03")
    end_stall(:ok)
    expect game.end("", exit_code: 130) == ""
    saved = scenarios.read_file_bytes(saved_file) else panic("it wasn't saved")
    expect save_file.decode(saved) == model.app.snapshot()
  })
}
