// Which folder the game saves in, and how it plays on when it can't use that.
import file_details
import io
import server/scenarios
import /src/main
import ./visit { at_home, launch, make_backup, rules }

// Returns the path of every file on the machine.
fn files_written() -> List<Text> { scenarios.main_host().edit_disk(disk => disk.files.keys()) }

test "XDG_DATA_HOME is used before HOME, and --save before both" with scenarios {
  (option, file) = each(("", "/data/mouse-net/progress"), (" --save /kept", "/kept/progress"))
  settings = ["HOME=/home/ann", "XDG_DATA_HOME=/data"]
  scenarios.run(main.main, autostart: false, settings: settings, () => {
    launch("--net 5{option}", []).end("sq")
    expect files_written() == [file]
  })
}

test "a game with no folder to save in says so, and how to come back" with scenarios {
  scenarios.run(main.main, autostart: false, () => {
    expect launch("--net 5", ["Not saving"]).end("q").lines() == [
      "Couldn't save in any folder: HOME isn't set, and --save didn't name one.",
      "To come back to this net, add --net 5",
    ]
  })
}

test "the save folder can be a link" with scenarios {
  at_home(() => {
    _ = make_backup()
    scenarios.main_host().run_function(() => file_details.make_symlink("other", "linked"))
    expect launch("--save linked --net 5", []).end("sq") == ""
    launch("--save other", ["Net 5:", "time 31"]).press("m", ["1 cleared · 3 stars"])
  })
}

test "a saved file that's a link to another folder is left untouched" with scenarios {
  at_home(() => {
    backup = make_backup()
    scenarios.main_host().run_function(() => {
      io.make_folders("kept")
      file_details.make_symlink("../other/progress", "kept/progress")
    })

    game = launch("--save kept --net 5", ["time 32", "Not saving"])
    expect game.end("q").starts_with("Couldn't save in kept: access is denied.")
    expect scenarios.read_file_bytes("other/progress") == backup
    expect scenarios.main_host().run_function(() => file_details.link_target("kept/progress"))
      == "../other/progress".bytes
  })
}

test "a game plays on if its folder is an ordinary file" with scenarios {
  at_home(() => {
    scenarios.write_file("notes", "hello")
    game = launch("--save notes --net 5", ["Not saving"])
    game.press("sddAn", ["Leave this try?"])
    game.press("x", [])
    game.process.resize(60, 20)
    game.press("", ["Enlarge to 80x24"])
    game.press("q", ["Enlarge to 80x24"])
    expect game.process.exit_code() is none and scenarios.read_file("notes") == "hello"
  })
}

test "a damaged folder is left untouched, and the game starts as new" with scenarios {
  at_home(() => {
    launch("--save kept --net 1", []).end("ddDq")
    scenarios.write_file("kept/progress", "hello")

    game = launch("--save kept", [rules, "Not saving"])
    expect not game.press("x", ["Net 1:", "Not saving"]).contains("best")
    game.press(each("dn", "dm\x1b[B\r"), ["Leave this try?", "Net 1:", "time 6"])
    game.press("y", ["Net 2:"])
    expect game.end("q").lines() == [
      "Couldn't save in kept: what's saved there is damaged.",
      "To come back to this net, add --net 2",
    ]
    expect scenarios.read_file("kept/progress") == "hello"
  })
}

test "a second game starts from what's saved, and never saves" with scenarios {
  at_home(() => {
    first = launch("--net 5", [])
    first.press("sddA", [])
    second = launch("", ["Net 5:", "time 27", "Not saving"])
    second.press("d", ["time 26"])
    second.press("q", ["Leave this try?"])
    expect second.end("y").contains("mouse-net: another game is using it")
    first.end("q")
    expect not launch("", ["time 27"]).screen().contains("Not saving")
  })
}

test "q doesn't ask about a best that isn't saved" with scenarios {
  at_home(() => {
    _ = launch("--net 1", [])
    second = launch("", ["Not saving"])
    second.press("ddD", ["New best!"])
    expect second.end("q").starts_with("Couldn't save")
  })
}
