// Something else replaces or removes the saved file during a game.
import server/scenarios
import ./visit { at_home, launch, make_backup, saved_file }

const after_restore = [
  "Couldn't save in /home/ann/.local/share/mouse-net: something else has changed its saved file.",
  "To come back to this net, add --net 2",
]

test "a backup that's restored during a game is left untouched" with scenarios {
  at_home(() => {
    (backup, game) = (make_backup(), launch("--net 2", ["time 18"]))
    scenarios.write_file(saved_file, backup)
    expect game.end("q").replace("\n", "") == after_restore.join("")
    expect scenarios.read_file_bytes(saved_file) == backup
    launch("", []).press("m", ["1 cleared · 3 stars"])
  })
}

test "a move after a backup is restored shows that the game has stopped saving" with scenarios {
  at_home(() => {
    (backup, game) = (make_backup(), launch("--net 2", ["time 18"]))
    scenarios.write_file(saved_file, backup)
    game.press("d", ["time 17", "Not saving"])
    game.press("u", ["time 18", "Not saving"])
    game.press("d", ["time 17", "Not saving"])
    game.press("q", ["Leave this try?"])
    expect game.end("y").replace("\n", "") == after_restore.join("")
    expect scenarios.read_file_bytes(saved_file) == backup
  })
}

test "a try is at stake once the file that held it has been replaced" with scenarios {
  at_home(() => {
    (backup, game) = (make_backup(), launch("--net 2", []))
    game.press("d", ["time 17"])
    scenarios.write_file(saved_file, backup)
    game.press(each("q", "n", "p", "ms\r"), ["Leave this try?", "Not saving", "time 17"])
    expect scenarios.read_file_bytes(saved_file) == backup
  })
}

test "a game whose file has been replaced leaves the folder free for a new game" with scenarios {
  at_home(() => {
    (backup, first) = (make_backup(), launch("--net 2", []))
    scenarios.wait(1s)
    scenarios.write_file(saved_file, backup)
    first.press("d", ["Not saving"])

    second = launch("--net 5", ["time 32"])
    expect not second.screen().contains("Not saving") and second.end("sq") == ""
    first.end("qy")
    launch("", ["Net 5:", "time 31"]).press("m", ["1 cleared · 3 stars"])
  })
}

test "a saved file that's replaced by a copy of itself is still the game's own" with scenarios {
  at_home(() => {
    game = launch("--net 5", [])
    game.press("s", [])
    scenarios.wait(1s)
    saved = scenarios.read_file_bytes(saved_file) else panic("it wasn't saved")
    scenarios.remove_file(saved_file)
    scenarios.write_file(saved_file, saved)
    expect not game.press("d", ["time 30"]).contains("Not saving")
    expect game.end("q") == ""
    _ = launch("", ["time 30"])
  })
}

test "a saved file that's removed during a game is written again" with scenarios {
  at_home(() => {
    game = launch("--net 1", [])
    game.press("ddDnnnns", ["Net 5:", "time 31"])
    scenarios.remove_file(saved_file)
    expect not game.press("d", ["time 30"]).contains("Not saving")
    expect game.end("q") == ""
    launch("", ["Net 5:", "time 30"]).press("m", ["1 cleared · 3 stars"])
  })
}
