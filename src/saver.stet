// Saves in a task of its own, so that no move waits for the disk.
import tasks
import ./progress { Progress }
import ./save_folder { SaveFolder }

// How a write ended.
pub type Report = written(Progress) | failed

pub port Saver {
  // Has this written, in place of any that's still waiting its turn.
  send(take progress: Progress)

  // Waits until all that has been sent has its report.
  catch_up() within forever -> done

  // Returns the reports that haven't been taken yet, oldest first.
  take_reports() -> List<Report>
}

const changed = tasks.Notify.new()

type Tray { waiting: Progress? = none, is_writing: Bool = false, reports: List<Report> = [] }

shared port Outbox = Tray { put, start_write, end_write, is_idle, take_reports }

fn Tray.put(edit self, take progress: Progress) {
  @waiting = progress
  changed.wake_all()
}

fn Tray.start_write(edit self) -> Progress? {
  @is_writing = @waiting is not none
  @waiting.take()
}

fn Tray.end_write(edit self, take report: Report) {
  @is_writing = false
  @reports.push(report)
  changed.wake_all()
}

fn Tray.is_idle(self) -> Bool { @waiting is none and not @is_writing }

fn Tray.take_reports(edit self) -> List<Report> { replace(edit @reports, []) }

pub data Background {}

pub Background is Saver {
  fn send(self, take progress: Progress) { Outbox.put(progress) }

  fn catch_up(self) -> Saver.catch_up {
    if changed.wait_until(() => Outbox.is_idle()) { :done } else { :canceled }
  }

  fn take_reports(self) -> List<Report> { Outbox.take_reports() }
}

// A write that has begun is finished, however long it takes, even if the task is canceled.
pub fn write(edit folder: SaveFolder, take progress: Progress) -> Report {
  if tasks.uncanceled(forever, () => folder.save(progress)) is none {
    :written(progress)
  } else {
    :failed
  }
}

// Writes what the Background is sent, until it's canceled.
pub fn keep_writing(edit folder: SaveFolder) {
  while changed.wait_for_item(() => Outbox.start_write()) is :ok(progress) {
    Outbox.end_write(write(edit folder, progress))
  }
}

default Outbox = Tray {}
