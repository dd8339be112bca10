// Writes that fail, signals, kills and power cuts.
import server/scenarios { becomes_true, start_command }
import ./visit { at_home, launch }

test "q asks if the last move's write fails, and the next move's write is tried" with scenarios {
  at_home(() => {
    game = launch("--net 5", [])
    scenarios.set_disk_fault(each(:full, :error))
    game.press("sq", ["Leave this try?", "Not saving"])
    scenarios.set_disk_fault(:ok)
    game.press("x", ["Not saving"])
    expect not game.press("d", []).contains("Not saving")
    game.process.signal(:kill)
    _ = launch("", ["time 30"])
  })
}

test "a signal loses nothing on a disk that takes 300 ms to sync" with scenarios {
  at_home(() => {
    game = launch("--net 5", [])
    scenarios.set_disk_fault(:slow(300ms))
    game.process.type_text("sddA")
    expect becomes_true(5s, () => game.screen().contains("time 27"))
    game.process.signal(each(:term, :hup))
    expect game.process.wait_for_exit(5s) is not none
    scenarios.set_disk_fault(:ok)
    _ = launch("", ["time 27"])
  })
}

test "whenever it's killed or the power or the disk fails, what's saved still opens"
    with scenarios {
  at_home(() => {
    launch("--net 1", []).end("ddDnnnnsq")
    simulate(() => {
      game = start_command("", has_terminal: true)
      for keys in ["d", "d", "Aq", "y"] {
        game.type_text(keys)
        scenarios.wait(100ms)
      }

      game.signal(:kill)
    })

    again = launch("", ["Net 5:"])
    screen = again.screen()
    expect [31, 30, 29, 27].any(ticks => screen.contains("time {ticks}"))
    expect not screen.contains("Not saving")
    again.press("m", ["1 cleared · 3 stars"])
  })
}
