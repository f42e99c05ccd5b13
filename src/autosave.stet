// Saves the game in a task of its own, so that no key waits for the disk.
import tasks
import ./save { Save }
import ./save_file { SaveFile }

// The changes that come during this rest after a save are saved together, as when a key is held.
const rest = 100ms

// The longest that `catch_up` lets a slow disk hold the game.
const patience = 1s

const game_changed = tasks.Notify.new()

// This is woken after each try at saving.
pub const news = tasks.Notify.new()

// How the screen and the saving task talk to each other.
pub shared port Autosave = Progress { offer, has_failed, is_behind, begin_save, end_save }

pub type Progress {
  // This is none for a game that isn't saved.
  latest: Save?,
  has_change: Bool = false,
  is_saving: Bool = false,
  has_last_save_failed: Bool = false,
}

// `opened` is the game as it starts, which needs no saving.
pub fn Progress.new(take opened: Save) -> Progress { Progress { latest: opened } }

pub fn Progress.off() -> Progress { Progress { latest: none } }

// Has this saved, unless it's the same as the last that was offered.
fn Progress.offer(edit self, take current: Save) {
  if @latest is none or @latest == current { return }
  @latest = current
  @has_change = true
  game_changed.wake_all()
}

fn Progress.has_failed(self) -> Bool { @has_last_save_failed }

fn Progress.is_behind(self) -> Bool { @has_change or @is_saving }

// Returns the game if it has changed since the last try.
fn Progress.begin_save(edit self) -> Save? {
  @is_saving = replace(edit @has_change, false)
  if @is_saving { @latest } else { none }
}

fn Progress.end_save(edit self, has_failed: Bool) {
  @is_saving = false
  @has_last_save_failed = has_failed
  news.wake_all()
}

// Saves each change that's offered, until it's canceled.
pub fn run(edit file: SaveFile) {
  while game_changed.wait_for_item(() => Autosave.begin_save()) is :ok(saved) {
    var has_failed = false
    file.write(saved) catch _ { has_failed = true }
    Autosave.end_save(has_failed)
    if tasks.sleep(rest) is not :woke { return }
  }
}

// Waits until every change so far has been tried.
pub fn catch_up() {
  _ = news.wait_until(patience, () => not Autosave.is_behind())
}
