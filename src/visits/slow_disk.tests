// Which keys wait for a disk that's slow or has hung, and which don't.
import server/scenarios
import /src/layout { line_at, time_left }
import /src/player { Player }
import ./visit { at_home, end_stall, launch, leaves_screen, saved_folder }

// The clock, the sums and the message, which don't depend on how far the animations have got.
fn still_parts(screen: Str) -> (Int?, Text, Text) {
  (time_left(screen), line_at(screen, :sums), line_at(screen, :message))
}

type Choices = List<u8> where it.size <= 16

test "keys that needn't wait show at once while the disk has hung, and are saved later" (
  choices: Choices,
) with scenarios {
  keys = "wasdwasdWASD ur?"
  at_home(() => {
    game = launch("--net 5", [])
    scenarios.set_disk_fault(:stalled(saved_folder))
    var model = Player.new(5)
    for key in ["s", "d"] + choices.map(choice => "{Char(keys[choice % keys.size])}") + ["x"] {
      expect still_parts(game.press(key, [])) == still_parts(model.press(key))
    }

    end_stall(:ok)
    expect game.end("q") == ""
    ticks = if model.app.attempt.is_won() { 32 } else { model.app.attempt.scene.game.ticks_left }

    _ = launch("", ["time {ticks}"])
  })
}

test "n waits for a slow disk, and the key behind it then acts on the next net" with scenarios {
  at_home(() => {
    game = launch("--net 5", [])
    scenarios.set_disk_fault(:slow(1s))
    game.process.type_text("sddAnd")
    scenarios.wait(300ms)
    game.press("", ["Net 5:", "time 27"])
    scenarios.wait(10s)
    game.press("", ["Net 6:", "time 27"])
    expect game.end("q") == ""
    scenarios.set_disk_fault(:ok)
    launch("", ["Net 6:", "time 27"]).press("p", ["Net 5:", "time 27"])
  })
}

test "Ctrl-Z waits for the disk and then suspends, hidden or not, and drops the keys behind it"
    with scenarios {
  at_home(() => {
    game = launch("--net 5", [])
    scenarios.set_disk_fault(:stalled(saved_folder))
    game.tap("sddA")
    if each(true, false) { game.tap("\x1amx") } else { game.tap_unseen("\x1amx") }
    expect not game.process.terminal_output().contains(leaves_screen)
    end_stall(:ok)
    expect game.process.terminal_output().contains(leaves_screen)
    game.press("", ["time 27"])
    game.press("u", ["time 29"])
  })
}

test "Ctrl-C waits for a very slow disk, and prints nothing once all is saved" with scenarios {
  at_home(() => {
    game = launch("--net 5", [])
    scenarios.set_disk_fault(:slow(3s))
    game.press("s", [])
    game.process.type_text("d\x03")
    expect game.process.wait_for_exit(1m) == 130
    expect game.screen().trim() == ""
    scenarios.set_disk_fault(:ok)
    _ = launch("", ["Net 5:", "time 30"])
  })
}
