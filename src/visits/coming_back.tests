// The place, the bests and the tries come back at the next start, and a dropped try doesn't.
import server/scenarios
import /src/layout { Row }
import /src/player { win_in_20, win_in_22, win_in_28 }
import ./visit { at_home, launch, rules, saved_file }

test "the game comes back to the net that was left, with its try and the bests" with scenarios {
  at_home(() => {
    first = launch("", [rules])
    first.press("xddD", ["New best!", "★★★ best 4"])
    first.press("\rs", ["Net 2:", "time 17"])
    expect first.end("q") == "" and scenarios.read_file_bytes(saved_file) is not none

    again = launch("", ["Net 2:", "time 17"])
    again.press("u", ["time 18"])
    whole = again.press("p", ["Net 1:", "time 7", "★★★ best 4"])
    expect again.press("u", []) == whole
  })
}

test "the page of rules only comes up by itself once, even if q was pressed on it" with scenarios {
  at_home(() => {
    expect launch("", [rules]).end("q") == ""
    expect not launch("", ["Net 1:", "time 7"]).screen().contains(rules)
  })
}

test "a best outlasts undo and Ctrl-C" with scenarios {
  at_home(() => {
    first = launch("--net 5", [])
    first.press(win_in_22, ["New best!", "★★☆ best 22"])
    first.press("r{win_in_28}", ["★☆☆ You took 28", "Your best is 22.", "★★☆ best 22"])
    first.press("r{win_in_20}", ["New best!", "★★★ best 20"])
    expect first.end("u\x03", exit_code: 130) == ""
    launch("", ["Net 5:", "time 14", "best 20"]).press("D", ["Your best is 20."])
  })
}

test "each net keeps its try, restarts included" with scenarios {
  at_home(() => {
    first = launch("--net 5", [])
    first.press("sddArs", ["time 31"])
    first.press("n", ["Net 6:", "time 28"])
    first.press("d", ["time 27"])
    first.press("p", ["Net 5:", "time 31"])
    first.end("q")

    second = launch("", ["Net 5:", "time 31"])
    second.press("u", ["time 32"])
    second.press("u", ["time 27", "(3)  <:3)~"])
    second.end("q")
    launch("--net 6", ["Net 6:", "time 27"]).press("u", ["time 28"])
  })
}

test "a lost try comes back, and a kill loses nothing that's a second old" with scenarios {
  at_home(() => {
    first = launch("--net 5", [])
    first.press("SD", ["time 21", "Enter to start again"])
    scenarios.wait(2s)
    loss = first.screen().lines()[Row.sums.at..].join("\n")
    first.end("q")

    second = launch("", ["time 21", loss])
    second.press("u", ["time 25", "Your piece:"])
    second.press("v", [])
    scenarios.wait(8s)
    expect second.screen().contains("time 12")
    expect not second.press("x", ["time 25"]).contains("best")
    second.press("d", [])
    second.process.signal(:kill)
    expect not launch("", ["time 24"]).screen().contains("Not saving")
  })
}

test "a dropped try doesn't come back after a kill or Ctrl-C" with scenarios {
  at_home(() => {
    first = launch("--net 5", [])
    first.press("sddAndm\x1b[Ax", ["► 5 "])
    scenarios.wait(2s)
    first.process.signal(:kill)

    second = launch("", ["Net 6:", "time 27"])
    waiting = second.press("m", []).lines().filter(line => line.contains("waiting"))
    expect waiting.size == 1 and waiting[0].contains("► 6 ")
    second.end("x\x03", exit_code: 130)

    third = launch("", ["Net 6:", "time 28"])
    third.press("u", ["time 28"])
    expect not third.press("m", ["► 6 "]).contains("waiting")
  })
}

test "a try that's dropped while a slow disk is still writing it stays dropped" with scenarios {
  at_home(() => {
    game = launch("--net 5", [])
    scenarios.set_disk_fault(:slow(300ms))
    game.process.type_text("sddAmx" + each("\x03", "q", "mnp\x03"))
    expect game.process.wait_for_exit(30s) is not none
    scenarios.set_disk_fault(:ok)
    expect not launch("", ["Net 5:", "time 32"]).press("m", ["► 5 "]).contains("waiting")
  })
}

test "a drop whose write fails doesn't come back, and is saved once the disk works" with scenarios {
  at_home(() => {
    game = launch("--net 5", [])
    game.press("sddAm", ["waiting"])
    scenarios.set_disk_fault(each(:full, :error))
    expect not game.press("x", ["Not saving"]).contains("waiting")
    game.press("msn", ["Leave this try?"])
    game.press("yp", ["Net 5:", "time 32"])
    scenarios.set_disk_fault(:ok)
    expect game.end("q") == ""
    expect not launch("", ["time 32"]).press("m", ["► 5 "]).contains("waiting")
  })
}
