// Saves the game in a task of its own, so that no key waits for the disk.
import tasks
import ./save { Save }
import ./save_file { SaveFile }

// The changes that come during this rest after a save are saved together, as when a key is held.
const rest = 100ms

const game_changed = tasks.Notify.new()

// This is woken when `has_failed` changes.
pub const news = tasks.Notify.new()

// How the screen and the saving task talk to each other.
pub shared port Autosave = Progress { offer, has_failed, take_change, record }

pub type Progress { latest: Save, has_change: Bool = false, has_last_save_failed: Bool = false }

// `opened` is the game as it starts, which needs no saving.
pub fn Progress.new(take opened: Save) -> Progress { Progress { latest: opened } }

// Has this saved, unless it's the same as the last that was offered.
fn Progress.offer(edit self, take current: Save) {
  if current == @latest { return }
  @latest = current
  @has_change = true
  game_changed.wake_all()
}

fn Progress.has_failed(self) -> Bool { @has_last_save_failed }

fn Progress.take_change(edit self) -> Save? {
  if replace(edit @has_change, false) { @latest } else { none }
}

fn Progress.record(edit self, has_failed: Bool) {
  if replace(edit @has_last_save_failed, has_failed) != has_failed { news.wake_all() }
}

// Saves each change that's offered, until it's canceled.
pub fn run(edit file: SaveFile) {
  while game_changed.wait_for_item(() => Autosave.take_change()) is :ok(saved) {
    var has_failed = false
    file.write(saved) catch _ { has_failed = true }
    Autosave.record(has_failed)
    if tasks.sleep(rest) is not :woke { return }
  }
}
