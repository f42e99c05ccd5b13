// The file that a game is saved in. No other module uses files.
import file_details
import io
import settings
import system { FsError }
import ./app { App }
import ./save { Damage, Save }

// A save is a few kilobytes, so a file that's larger than this is something else.
const max_bytes = 1 << 20

// How long to wait for a game that's just ending to let go of the save.
const lock_wait = 250ms

// Why a save can't be opened or written.
pub type Trouble =
  | no_folder
  | in_use
  | replaced
  | damaged(Damage)
  | cannot_read(FsError)
  | cannot_write(FsError)
  | cannot_lock(FsError)

pub fn Trouble.message(self) -> LogLine {
  match self {
    :no_folder => "its folder doesn't exist"
    :in_use => "another game is using it"
    :replaced => "something else has been put in its place"
    :damaged(damage) => "it's damaged: {damage.message()}"
    :cannot_read(reason) => "it can't be read: {reason}"
    :cannot_write(reason) => "it can't be written: {reason}"
    :cannot_lock(reason) => "its .lock file can't be used: {reason}"
  }
}

pub type SaveFile {
  pub readonly path: Path,
  // The game makes its own folder under the player's home, but never one that she names.
  own_folder: Path? = none,
  lock: io.File? = none,
  // What this game has read from the file or written to it. It writes over nothing else.
  known: List<List<u8>> = [],
}

pub fn SaveFile.at(path: Path) -> SaveFile { SaveFile { path } }

// It's none if HOME isn't set.
pub fn SaveFile.at_home() -> SaveFile? {
  folder = try settings.path("HOME/.local/state/whistle")
  SaveFile { path: "{folder}/save.json", own_folder: folder }
}

// Returns the game as it was left, and keeps other games out for as long as this value lasts.
pub fn SaveFile.open(edit self) -> App {
  // This comes first so that no lock file is left beside something that isn't a save.
  _ = game_in(@read())

  // She can play a save that can't be written. Each write tries for the lock again.
  @take_lock() catch :cannot_write(_) | :cannot_lock(_) {}

  contents = @read()
  game = game_in(contents)
  @known = [contents]
  game
}

fn game_in(contents: [u8]) -> App {
  if contents.is_empty() { return App.new() }
  App.load(contents) catch damage { fail Trouble.damaged(damage) }
}

// Whatever happens, the file has the old save or the new one, and never a part of either.
pub fn SaveFile.write(edit self, saved: Save) {
  claim before io.save(_, _, _) { SaveFile.take_lock returned _ and SaveFile.read returned _ }

  @take_lock()
  found = @read()
  if not found.is_empty() and not @known.has(found) { fail Trouble.replaced }

  // A write that fails may still have replaced the file.
  contents = saved.encode().into_bytes()
  @known = [found, contents]
  io.save(@path, contents) catch e { fail Trouble.cannot_write(e.reason) }
}

// The save itself can't be locked, since each write puts a new file in its place. The system
// releases the lock when the game ends, however that happens, and the lock file stays.
fn SaveFile.take_lock(edit self) {
  // Every name for one save has to lead to one lock.
  real_path = file_details.resolve_link(@path) catch e { fail @blame_save(e.reason) }
  lock_path: Path = "{real_path}.lock"

  is_held = @holds_lock(lock_path) catch e { fail @blame(lock_path, e.reason) }
  if is_held { return }

  if @own_folder is some(folder) {
    io.make_folders(folder) catch e { fail Trouble.cannot_write(e.reason) }
  }

  lock = io.open_to_write(lock_path, durable: false) catch e {
    fail @blame(lock_path, shared_lock_error(lock_path) else e.reason)
  }

  lock.lock(lock_wait) catch e { fail @blame(lock_path, e.reason) }
  @lock = lock
}

// A lock on a file that has since been removed keeps nobody out.
fn SaveFile.holds_lock(self, lock_path: Path) -> Bool {
  @lock is some(held) and io.stat(lock_path) is some(named) and named.is_same_file(held.stat())
}

// Without the right to write a lock file, a shared lock can still tell whether another game has it.
fn shared_lock_error(lock_path: Path) -> FsError? {
  {
    if io.exists(lock_path) { io.open(lock_path).lock(lock_wait, shared: true) }
  } catch e {
    return e.reason
  }

  none
}

// The lock file is blamed only if it's there, and no other game has it.
fn SaveFile.blame(self, lock_path: Path, reason: FsError) -> Trouble {
  if reason is :busy { return :in_use }
  is_there = io.exists(lock_path) catch e { return @blame_save(e.reason) }
  if is_there { :cannot_lock(reason) } else { @blame_save(reason) }
}

fn SaveFile.blame_save(self, reason: FsError) -> Trouble {
  if reason is :busy { return :in_use }
  if reason is :missing and @own_folder is none { :no_folder } else { :cannot_write(reason) }
}

// A missing file reads as an empty one.
fn SaveFile.read(self) -> List<u8> {
  file_details.open_regular_file(@path).read_all(max_bytes) catch e {
    if e.reason is :missing { return [] }
    fail if e.reason is :too_large {
      Trouble.damaged(:malformed)
    } else {
      Trouble.cannot_read(e.reason)
    }
  }
}
