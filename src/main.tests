// These tests run the real main on a fake terminal. Time is simulated, so waiting takes no time.
import sockets { FakeSignals }
import system { FakeEnv, FakeLog, FakeStdin, FakeStdout }
import unix { FakeTerminal }

// There's no HOME here, so nothing can be saved. The tests of saving are in visits/.
with Env = FakeEnv.new(),
  Log = FakeLog.new(),
  Signals = FakeSignals.new(),
  Stdin = FakeStdin { input: [], stays_open: true },
  Stdout, Console = FakeStdout.new(),
  Terminal = FakeTerminal.new()

test "q quits, and the terminal is put back" {
  // If the q were lost, the program would rightly keep running.
  run_as_written()
  Stdin.after(1s, "d")
  Stdin.after(2s, "q")
  expect main() == 0 and Terminal.mode is :normal
  expect Stdout.out.contains("Press any key to play.") and Stdout.out.contains("The First Thread")
}

test "q asks before it ends a try, and y then quits" {
  run_as_written()
  Env.arguments = ["--net", "5"]
  Stdin.after(1s, each("sddA", "sddAv", "sddA?"))
  Stdin.after(2s, "q")
  Stdin.after(3s, "y")
  expect main() == 0 and Stdout.out.contains("Leave this try?")
}

test "Ctrl-C ends the game without asking, even with a try at stake" {
  run_as_written()
  Env.arguments = ["--net", "5"]
  Stdin.after(1s, each("sddA", "sddAv", "sddA?", "sddAn"))
  Stdin.after(2s, "\x03")
  expect main() == 130
}

test "q doesn't end a try while the terminal is too small, but Ctrl-C does" {
  run_as_written()
  Env.arguments = ["--net", "5"]
  Stdin.after(1s, "sddA")
  Terminal.after(2s, columns: 60, rows: 20)
  Stdin.after(3s, "qy")
  Stdin.after(4s, "\x03")
  expect main() == 130 and Stdout.out.contains("Enlarge to 80x24")
}

test "Ctrl-C isn't a success" {
  run_as_written()
  Stdin.after(1s, "\x03")
  expect main() == 130
}

test "the terminal is put back after SIGTERM" {
  run_as_written()  // If the signal were lost, the program would rightly keep running.
  Signals.after(1s, :term)
  _ = main()
  expect Terminal.mode is :normal and Signals.exit_signal == :term
}

test "the game says so if there's no terminal" {
  Terminal.attached = false
  expect main() == 1 and Log.lines.any(line => line.contains("can't use the terminal"))
}

test "--net chooses the first net, and quitting says how to come back" {
  run_as_written()
  Env.arguments = ["--net", "3"]
  Stdin.after(1s, "n")
  Stdin.after(2s, "q")
  expect main() == 0
  expect Stdout.out.contains("Thick and Thin") and Stdout.out.contains("add --net 4")
}

test "--net refuses what isn't a net's number" {
  run_as_written()
  Env.arguments = ["--net", each("0", "-1", "two", "9223372036854775808")]
  expect main() == 2
}
