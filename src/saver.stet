// Saves on a thread of its own, so that no move waits for the disk. A task wouldn't do, even inside
// `cores.without_blocking`, since a rename still holds up every task on its thread.
//
// The two threads share one Tray, and each wakes the other when it has changed that:
//
//     the game -- Saver.send ---------> Tray -- start_write --> keep_writing
//     the game <- Saver.take_reports -- Tray <- end_write ----- keep_writing
//
// The game only knows the Saver port, which tests fake. TraySaver is the real one, and works inside
// `while_saving`.
import cores
import tasks
import ./progress { Progress }
import ./save_folder { SaveFolder, Trouble }

// How a write ended.
pub type Report = written(Progress) | failed

pub port Saver {
  // Has this written, in place of any that's still waiting its turn.
  send(take progress: Progress)

  // Whether all that has been sent has its report.
  is_idle() -> Bool

  // Waits until that's so. No key is read meanwhile.
  catch_up() within forever -> done

  // Returns the reports that haven't been taken yet, oldest first.
  take_reports() -> List<Report>
}

// Wakes the writing thread and the view whenever a write is sent or ends.
pub const wake_up = tasks.Notify.new()

type Tray {
  // What's to be written next.
  waiting: Progress? = none,
  is_writing: Bool = false,
  reports: List<Report> = [],
  // Why the last write failed, if it did.
  trouble: Trouble? = none,
  // Whether nothing more will be put in it.
  is_closed: Bool = false,
}

locked port SharedTray = Tray {
  put,
  close,
  has_news,
  start_write,
  end_write,
  is_idle,
  take_reports,
  last_trouble,
}

default SharedTray = Tray {}

fn Tray.put(edit self, take progress: Progress) {
  @waiting = progress
  wake_up.wake_all()
}

fn Tray.close(edit self) {
  @is_closed = true
  wake_up.wake_all()
}

fn Tray.has_news(self) -> Bool { @waiting is not none or @is_closed }

fn Tray.start_write(edit self) -> Progress? {
  @is_writing = @waiting is not none
  @waiting.take()
}

fn Tray.end_write(edit self, take progress: Progress, trouble: Trouble?) {
  @is_writing = false
  @trouble = trouble
  @reports.push(if trouble is none { :written(progress) } else { :failed })
  wake_up.wake_all()
}

fn Tray.is_idle(self) -> Bool { @waiting is none and not @is_writing }

fn Tray.take_reports(edit self) -> List<Report> { replace(edit @reports, []) }

fn Tray.last_trouble(self) -> Trouble? { @trouble }

data TraySaver {}

default Saver = TraySaver {}

TraySaver is Saver {
  fn send(self, take progress: Progress) { SharedTray.put(progress) }

  fn is_idle(self) -> Bool { SharedTray.is_idle() }

  fn catch_up(self) -> Saver.catch_up {
    if wake_up.wait_until(() => SharedTray.is_idle()) { :done } else { :canceled }
  }

  fn take_reports(self) -> List<Report> { SharedTray.take_reports() }
}

// Writes what's put in the Tray until that's closed and empty, however long it takes, and even if
// the task is canceled.
fn keep_writing(opened: SaveFolder) {
  var folder = opened.without_hold()
  tasks.uncanceled(forever, () => {
    while wake_up.wait_until(() => SharedTray.has_news())
        and SharedTray.start_write() is some(progress) {
      trouble = folder.save(progress)
      SharedTray.end_write(progress, trouble)
    }
  })
}

// This only starts the thread, which takes its work from the Tray.
locked port Threads = cores.Crew<()>

// Runs `play` on this thread, while another writes what it sends to the Saver. Returns once
// the last write has ended, and says why that failed, if it did.
pub fn while_saving<R: Copy + Owned>(
  folder: SaveFolder,
  play: concurrent fn() -> R,
) -> (R, Trouble?) {
  outcome = with Threads = cores.Crew<()>.new(1) {
    cores.with_threads(
      Threads,
      () => {
        if not Threads.start(()) { panic("the system allows a second thread") }
        played = play()
        SharedTray.close()
        played
      },
      _ => keep_writing(folder),
    )
  }

  (outcome, SharedTray.last_trouble())
}
