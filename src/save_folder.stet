// The folder that the progress is saved in, which only one game at a time may write to.
import io
import printf
import system { FsError, Stat }
import ./progress { Progress }
import ./save_file

// Why the game isn't saving.
pub type Trouble = no_home | in_use | changed | damaged | disk(FsError)

// The lock on the folder, and which folder that was, in case another has taken its name since.
type Hold { _lock: io.Lock, folder: Stat }

pub type SaveFolder {
  path: Path?,
  // What the file held when this game last read or wrote it.
  contents: List<u8>? = none,
  // What its last write held, if that failed, since it may have replaced the file all the same.
  unconfirmed: List<u8>? = none,
  // Whether it has written, and its last write worked.
  is_synced: Bool = false,
  hold: Hold? = none,
  // Once this is set, nothing is ever written.
  ban: Trouble? = none,
}

// Returns the folder, and what's saved in it if that can be used. It changes nothing on the disk.
pub fn SaveFolder.open(chosen: Path?) -> (SaveFolder, Progress?) {
  path = chosen else return (SaveFolder { path: none }, none)
  found = read(path) catch e { return (SaveFolder { path, ban: :disk(e.reason) }, none) }
  contents = found else return (SaveFolder { path }, none)
  progress = save_file.decode(contents) else return (SaveFolder { path, ban: :damaged }, none)
  (SaveFolder { path, contents }, progress)
}

// A copy for the thread that will write, which takes the lock itself.
pub fn SaveFolder.without_hold(self) -> SaveFolder {
  SaveFolder { path: @path, contents: @contents, ban: @ban }
}

fn file_in(folder: Path) -> Path { "{folder}/progress" }

fn read(folder: Path) -> List<u8>? {
  io.read(file_in(folder)) catch io.Error { reason: :missing | :not_folder, .. } { none }
}

// Replaces all that's saved at once, so that no way of stopping leaves a part. Returns none if it
// worked, or if the last write saved just this and is still there.
pub fn SaveFolder.save(edit self, progress: Progress) -> Trouble? {
  // It only writes where it has just found no file, or one that this game read or wrote.
  claim before io.save(_, _, _) {
    last read(_) returned found
      and (found is none or found == old @contents or found == old @unconfirmed)
  }

  // Once it has found any other file, it never writes again.
  claim if any read(_) returned some(found) {
    found != old @contents and found != old @unconfirmed
  } {
    @ban is not none and result is not none
  }

  claim if old @ban is not none { io.save never called and @ban == old @ban }

  path = @path else return :no_home
  if @ban is not none { return @ban }
  {
    was_held = @holds(path)
    if not was_held { @take_hold(path) }
    if @ban is not none { return @ban }

    contents = save_file.encode(progress)
    if read(path) is some(found) {
      if found != @contents and found != @unconfirmed {
        @ban = if was_held { :changed } else { :in_use }
        @hold = none
        return @ban
      }

      if @is_synced and found == contents { return none }
      @contents = found
    }

    (@unconfirmed, @is_synced) = (contents, false)
    io.save(file_in(path), contents)
    (@contents, @unconfirmed, @is_synced) = (contents, none, true)
  } catch e {
    return :disk(e.reason)
  }

  none
}

fn SaveFolder.holds(self, path: Path) -> Bool {
  @hold is some(hold) and io.stat(path) is some(folder) and folder.is_same_file(hold.folder)
}

// If another game has the folder, this one is banned.
fn SaveFolder.take_hold(edit self, path: Path) {
  io.make_folders(path)
  lock = io.lock("{path}/", 0s) catch io.Error { reason: :busy, .. } {
    @ban = :in_use
    return
  }

  folder = io.stat(path) else fail io.error(path, :missing)
  @hold = Hold { _lock: lock, folder }
}

pub fn SaveFolder.explain(self, trouble: Trouble) -> Text {
  why = match trouble {
    :no_home => "HOME isn't set, and --save didn't name one"
    :in_use => "another game is using it, or was"
    :changed => "something else has changed its saved file"
    :damaged => "what's saved there is damaged"
    :disk(reason) => "{reason}"
  }

  place = if @path is some(path) {
    printf.replace_control_chars(path.display())
  } else {
    "any folder"
  }

  "Couldn't save in {place}: {why}."
}
