// The folder that the progress is saved in, which only one game at a time may write to.
import io
import printf
import system { FsError, Stat }
import ./progress { Progress }
import ./save_file

// Why the game isn't saving.
pub type Trouble =
  | no_home  // Nothing names a folder.
  | in_use   // Another game has the folder, or has saved there since this one started.
  | changed  // Something else replaced the file while this game had the folder.
  | damaged
  | disk(FsError)

// The lock on the folder, and which folder that was, in case another has taken its name since.
type Hold { _lock: io.Lock, folder: Stat }

// How this game's last write went. One that failed may have replaced the file all the same.
type LastWrite = not_yet | unconfirmed(contents: List<u8>) | synced

pub type SaveFolder {
  path: Path?,
  // What the file held when this game last read or wrote it.
  contents: List<u8>? = none,
  last_write: LastWrite = :not_yet,
  hold: Hold? = none,
  // Once this is set, nothing is ever written.
  ban: Trouble? = none,
}

// Returns the folder, and what's saved in it if that can be used. It changes nothing on the disk.
pub fn SaveFolder.open(chosen: Path?) -> (SaveFolder, Progress?) {
  path = chosen else return (SaveFolder { path: none }, none)
  found = read(path) catch e { return (SaveFolder { path, ban: :disk(e.reason) }, none) }
  contents = found else return (SaveFolder { path }, none)
  progress = save_file.decode(contents) else return (SaveFolder { path, ban: :damaged }, none)
  (SaveFolder { path, contents }, progress)
}

// A copy for the thread that will write, which takes the lock itself.
pub fn SaveFolder.without_hold(self) -> SaveFolder {
  SaveFolder { path: @path, contents: @contents, ban: @ban }
}

fn file_in(folder: Path) -> Path { "{folder}/progress" }

fn read(folder: Path) -> List<u8>? {
  io.read(file_in(folder)) catch io.Error { reason: :missing | :not_folder, .. } { none }
}

// Replaces all that's saved at once, so that no way of stopping leaves a part. Returns none if it
// worked, or if the last write saved just this and is still there.
pub fn SaveFolder.save(edit self, progress: Progress) -> Trouble? {
  // It only writes where it has just found no file, or one that this game read or wrote.
  claim before io.save(_, _, _) {
    last read(_) returned found
      and (found is none
        or found == old @contents
        or (old @last_write is :unconfirmed(sent) and found == sent))
  }

  // Once it has found any other file, it never writes again.
  claim if any read(_) returned some(found) {
    found != old @contents and old @last_write != :unconfirmed(found)
  } {
    @ban is not none and result is not none
  }

  claim if old @ban is not none { io.save never called and @ban == old @ban }

  path = @path else return :no_home
  if @ban is not none { return @ban }
  @ban = @write_if_own(path, save_file.encode(progress)) catch e { return :disk(e.reason) }
  @ban
}

// Returns why this game may never write here, if the folder or the file turns out to be another's.
fn SaveFolder.write_if_own(edit self, path: Path, contents: [u8]) -> Trouble? {
  was_held = @holds(path)
  if not was_held { @hold = take_hold(path) else return :in_use }

  found = read(path)
  if found is some(file) and not @is_own(file) {
    @hold = none  // A new game can then play from that file.

    // No other game can write while this one has the lock, so then something else did, as when a
    // backup is restored. If it has only just got the lock, another game is the likely writer.
    return if was_held { :changed } else { :in_use }
  }

  if found is not none { @contents = found }
  is_saved_already = @last_write is :synced and found == contents
  if not is_saved_already { @write(path, contents) }
  none
}

fn SaveFolder.holds(self, path: Path) -> Bool {
  @hold is some(hold) and io.stat(path) is some(folder) and folder.is_same_file(hold.folder)
}

// Returns none if another game has the folder.
fn take_hold(path: Path) -> Hold? {
  io.make_folders(path)
  lock = io.lock("{path}/", 0s) catch io.Error { reason: :busy, .. } { return none }
  folder = io.stat(path) else fail io.error(path, :missing)
  Hold { _lock: lock, folder }
}

fn SaveFolder.is_own(self, file: [u8]) -> Bool {
  file == @contents or (@last_write is :unconfirmed(sent) and file == sent)
}

fn SaveFolder.write(edit self, path: Path, contents: [u8]) {
  @last_write = :unconfirmed(contents)
  io.save(file_in(path), contents)
  @contents = contents
  @last_write = :synced
}

pub fn SaveFolder.explain(self, trouble: Trouble) -> Text {
  why = match trouble {
    :no_home => "HOME isn't set, and --save didn't name one"
    :in_use => "another game is using it, or was"
    :changed => "something else has changed its saved file"
    :damaged => "what's saved there is damaged"
    :disk(reason) => "{reason}"
  }

  place = if @path is some(path) {
    printf.replace_control_chars(path.display())
  } else {
    "any folder"
  }

  "Couldn't save in {place}: {why}."
}
