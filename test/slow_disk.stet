// Plays the built program while strace slows its calls on the disk. A simulated disk can't be slow
// at just one kind of call, and doesn't show what the runtime prints.
import exec
import io
import settings
import tasks
import ./visit { Visit, expect_within }

// Each kind of call that a write makes. The last row's are quicker, since it makes so many.
const slow_calls: List<(Text, Duration)> = [
  ("renameat", 1s),
  ("openat2", 1s),
  ("fsync", 1s),
  ("pread64,pwrite64", 1s),
  ("faccessat2,fchmod,flistxattr", 1s),
  ("newfstatat,statx,fstatfs,fgetxattr,fcntl,close", 50ms),
]

// Starts on net 5, with this delay before each of these system calls.
fn start_slowed(folder: Path, call: Str, delay: Duration) -> Visit {
  strace = "strace -f --seccomp-bpf -o /dev/null -e trace={call}"
  slowed = "{strace} -e inject={call}:delay_enter={delay.ms()}ms"
  words = slowed.words().map(word => copy word) + visit.program().words() + ["--net", "5"]
  var game = Visit.of(exec.any_command(words), folder)
  game.press("", "time 32")
  game
}

fn expect_saved(folder: Path, text: Str) {
  var again = Visit.new(folder)
  again.press("", text)
  again.end("q")
}

fn interrupt_slow_syncs(folder: Path) {
  var game = start_slowed(folder, "fsync", 3s)
  game.press("s", "time 31")
  printed = game.end("d\x03", exit_code: 130)
  if printed != "" { panic("Ctrl-C printed {printed}") }
  expect_saved(folder, "time 30")
}

fn move_with_slow(call: Str, delay: Duration, folder: Path) {
  var game = start_slowed(folder, call, delay)
  for (key, ticks) in [("s", 31), ("d", 30), ("d", 29), ("A", 27)] {
    expect_within(200ms, "{key} with a slow {call}", () => game.press(key, "time {ticks}"))
    _ = tasks.sleep(200ms)
  }

  printed = game.end("q")
  if printed != "" { panic("q printed {printed}") }
  expect_saved(folder, "time 27")
}

fn main() {
  _ = exec.output("strace -o /dev/null true", timeout: 10s) catch _ {
    io.save(
      settings.path("SKIP_FILE") else panic("SKIP_FILE isn't set"),
      "strace doesn't work here",
    )
    return
  }

  _ = tasks.all(
    () => io.with_temp_folder(folder => interrupt_slow_syncs(folder)),
    () => tasks.map(slow_calls, ((call, delay)) => {
      io.with_temp_folder(folder => move_with_slow(call, delay, folder))
    }),
  )
}
