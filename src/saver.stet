// Saves on a thread of its own, so that no move waits for the disk. A task wouldn't do, even inside
// `cores.without_blocking`, since a rename still holds up every task on its thread.
import cores
import tasks
import ./progress { Progress }
import ./save_folder { SaveFolder, Trouble }

// How a write ended.
pub type Report = written(Progress) | failed

pub port Saver {
  // Has this written, in place of any that's still waiting its turn.
  send(take progress: Progress)

  // Whether all that has been sent has its report.
  is_idle() -> Bool

  // Waits until that's so. No key is read meanwhile.
  catch_up() within forever -> done

  // Returns the reports that haven't been taken yet, oldest first.
  take_reports() -> List<Report>
}

// This is woken whenever a write is sent or ends.
pub const changed = tasks.Notify.new()

type Tray {
  waiting: Progress? = none,
  is_writing: Bool = false,
  reports: List<Report> = [],
  // Why the last write failed, if it did.
  trouble: Trouble? = none,
  // Whether nothing more will be put in it.
  is_closed: Bool = false,
}

locked port Outbox = Tray {
  put,
  close,
  has_news,
  start_write,
  end_write,
  is_idle,
  take_reports,
  last_trouble,
}

fn Tray.put(edit self, take progress: Progress) {
  @waiting = progress
  changed.wake_all()
}

fn Tray.close(edit self) {
  @is_closed = true
  changed.wake_all()
}

fn Tray.has_news(self) -> Bool { @waiting is not none or @is_closed }

fn Tray.start_write(edit self) -> Progress? {
  @is_writing = @waiting is not none
  @waiting.take()
}

fn Tray.end_write(edit self, take progress: Progress, trouble: Trouble?) {
  @is_writing = false
  @trouble = trouble
  @reports.push(if trouble is none { :written(progress) } else { :failed })
  changed.wake_all()
}

fn Tray.is_idle(self) -> Bool { @waiting is none and not @is_writing }

fn Tray.take_reports(edit self) -> List<Report> { replace(edit @reports, []) }

fn Tray.last_trouble(self) -> Trouble? { @trouble }

pub data Background {}

pub Background is Saver {
  fn send(self, take progress: Progress) { Outbox.put(progress) }

  fn is_idle(self) -> Bool { Outbox.is_idle() }

  fn catch_up(self) -> Saver.catch_up {
    if changed.wait_until(() => Outbox.is_idle()) { :done } else { :canceled }
  }

  fn take_reports(self) -> List<Report> { Outbox.take_reports() }
}

// Writes what's put in the Outbox until that's closed and empty, however long it takes, and even if
// the task is canceled.
fn keep_writing(opened: SaveFolder) {
  var folder = opened.without_hold()
  tasks.uncanceled(forever, () => {
    while changed.wait_until(() => Outbox.has_news()) and Outbox.start_write() is some(progress) {
      trouble = folder.save(progress)
      Outbox.end_write(progress, trouble)
    }
  })
}

type Job = write

locked port Writer = cores.Crew<Job>

// Runs `play` on this thread, while another writes what it sends to the Background. Returns once
// the last write has ended, and says why that failed, if it did.
pub fn while_saving<R: Copy + Owned>(
  folder: SaveFolder,
  play: concurrent fn() -> R,
) -> (R, Trouble?) {
  outcome = with Writer = cores.Crew<Job>.new(1) {
    cores.with_threads(
      Writer,
      () => {
        if not Writer.start(:write) { panic("the system allows a second thread") }
        played = play()
        Outbox.close()
        played
      },
      _ => keep_writing(folder),
    )
  }

  (outcome, Outbox.last_trouble())
}

default Outbox = Tray {}
