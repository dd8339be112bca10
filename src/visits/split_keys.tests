// Keys that a poor connection splits, with a pause between their parts.
import server/scenarios { becomes_true }
import /src/player { sequences }
import ./visit { at_home, launch, leaves_screen }

test "an arrow that arrives in two parts is lost, and gnaws nothing" with scenarios {
  at_home(() => {
    game = launch("--net 5", [])
    game.press("sd", [])
    scenarios.wait(1s)
    before = game.press("", ["time 30"])
    for (first, late) in [("\x1b", "[A"), ("\x1b", "OA"), ("\x1b", "[1;2A"), ("\x1b[", "A")] {
      game.press(first, [])
      expect game.press(late, []) == before
    }

    game.press("m", ["► 5 "])
    game.press("\x1b", [])
    expect game.press("[A", []) == before
    game.press("\x1b[A", ["time 29"])
    game.press("u", ["time 30"])
    game.press("\x1b", [])
    game.press("A", ["time 28"])
  })
}

test "wherever a key breaks, its late part does nothing, and the next key works" with scenarios {
  at_home(() => {
    game = launch("--net 5", [])
    game.press("sd", [])
    scenarios.wait(1s)
    before = game.press("", ["time 30"])
    sequence = each(sequences)
    pause = each(80ms, 1100ms)  // The library waits 50 ms for some keys' rest, and 1 s for others'.
    for at in 1..sequence.size {
      game.process.type_text(sequence[..at])
      scenarios.wait(pause)
      expect game.press(sequence[at..], []) == before
      game.press("d", ["time 29"])
      game.press("u", ["time 30"])
    }
  })
}

test "a key whose bytes come one by one, but in time, acts as a whole one" with scenarios {
  at_home(() => {
    game = launch("--net 5", [])
    game.press("sd", [])
    (sequence, left) = each(("\x1b[A", 29), ("\x1bOA", 29), ("\x1b[1;2D", 28))
    for byte in sequence.bytes {
      game.process.type_bytes([byte])
      scenarios.wait(5ms)
    }

    game.press("", ["time {left}"])
  })
}

test "Ctrl-Z and Ctrl-C work in the middle of a broken key" with scenarios {
  at_home(() => {
    game = launch("--net 5", [])
    game.tap("sd\x1b[\x1a")
    expect game.process.terminal_output().contains(leaves_screen)
    expect becomes_true(5s, () => game.screen().contains("time 30"))  // It's soon resumed.
    game.press("A", ["time 30"])
    game.tap("\x1bO")
    expect game.end("\x03", exit_code: 130) == ""
  })
}
