// The file that a game is saved in. No other module uses files.
import file_details
import io
import settings
import system { FsError }
import ./app { App }
import ./save { Damage, Save }

// A save is a few kilobytes, so a file that's larger than this is something else.
const max_bytes = 1 << 20

// Why a save can't be opened or written.
pub type Trouble = damaged(Damage) | cannot_read(FsError) | cannot_write(FsError)

pub fn Trouble.message(self) -> LogLine {
  match self {
    :damaged(damage) => "it's damaged: {damage.message}"
    :cannot_read(reason) => "it can't be read: {reason}"
    :cannot_write(reason) => "it can't be written: {reason}"
  }
}

pub type SaveFile {
  pub readonly path: Path,
  // The game makes its own folder under the player's home, but never one that she names.
  own_folder: Path? = none,
}

pub fn SaveFile.at(path: Path) -> SaveFile { SaveFile { path } }

// It's none if HOME isn't set.
pub fn SaveFile.at_home() -> SaveFile? {
  folder = try settings.path("HOME/.local/state/whistle")
  SaveFile { path: "{folder}/save.json", own_folder: folder }
}

// The game as it was left.
pub fn SaveFile.open(self) -> App {
  contents = @read()
  if contents.is_empty() { return App.new() }
  App.restore(Save.decode(contents)) catch damage { fail Trouble.damaged(damage) }
}

// Whatever happens, the file has the old save or the new one, and never a part of either.
pub fn SaveFile.write(self, saved: Save) {
  {
    if @own_folder is some(folder) { io.make_folders(folder) }
    io.save(@path, saved.encode())
  } catch e {
    fail Trouble.cannot_write(e.reason)
  }
}

// A missing file reads as an empty one.
fn SaveFile.read(self) -> List<u8> {
  file_details.open_regular_file(@path).read_all(max_bytes) catch e {
    if e.reason is :missing { return [] }
    fail if e.reason is :too_large {
      Trouble.damaged(:malformed)
    } else {
      Trouble.cannot_read(e.reason)
    }
  }
}
