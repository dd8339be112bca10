// Plays the built program while strace slows its calls on the disk. A simulated disk can't be slow
// at just one kind of call, and doesn't show what the runtime prints.
import exec
import io
import settings
import tasks
import ./visit { Visit }

// Starts on net 5, with this delay before each of these system calls.
fn start_slowed(folder: Path, call: Str, delay: Duration) -> Visit {
  strace = "strace -f --seccomp-bpf -o /dev/null -e trace={call}"
  slowed = "{strace} -e inject={call}:delay_enter={delay.ms()}ms"
  words = slowed.words().map(word => copy word) + visit.program().words() + ["--net", "5"]
  var game = Visit.of(exec.any_command(words), folder)
  game.press("", "time 32")
  game
}

fn interrupt_slow_syncs(folder: Path) {
  var game = start_slowed(folder, "fsync", 3s)
  game.press("s", "time 31")
  printed = game.end("d\x03", exit_code: 130)
  if printed != "" { panic("Ctrl-C printed {printed}") }

  var again = Visit.new(folder)
  again.press("", "time 30")
  again.end("q")
}

fn main() {
  _ = exec.output("strace -o /dev/null true", timeout: 10s) catch _ {
    io.save(
      settings.path("SKIP_FILE") else panic("SKIP_FILE isn't set"),
      "strace doesn't work here",
    )
    return
  }

  io.with_temp_folder(folder => interrupt_slow_syncs(folder))
}
