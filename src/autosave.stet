// Saves the game in a task of its own, so that no key waits for the disk.
import tasks
import ./save { Save }
import ./save_file { SaveFile, Trouble }

// The changes that come during this rest after a save are saved together, as when a key is held.
const rest = 100ms

// The longest that `catch_up` lets a slow disk hold the game.
const patience = 1s

const game_changed = tasks.Notify.new()

// This is woken after each try at saving.
pub const news = tasks.Notify.new()

// How the screen and the saving task talk to each other.
pub shared port Autosave = Progress { offer, save_now, stage, trouble, begin_save, end_save }

// How far the latest game has got toward the disk. One that's `due` waits for the rest to end, and
// one that's `urgent` doesn't. Once it has been `tried`, `trouble` says whether that failed.
pub type Stage = due | urgent | writing | tried

pub type Progress {
  // This is none for a game that isn't saved.
  latest: Save?,
  latest_stage: Stage = :tried,
  // Why the last try failed, if it did.
  last_trouble: Trouble? = none,
}

// `opened` is the game as it starts, which needs no saving.
pub fn Progress.new(take opened: Save) -> Progress { Progress { latest: opened } }

pub fn Progress.off() -> Progress { Progress { latest: none } }

// Has this saved, unless it's the same as the last that was offered.
fn Progress.offer(edit self, take current: Save) {
  if @latest is none or @latest == current { return }
  @latest = current
  @latest_stage = :due
  game_changed.wake_all()
}

// Has the game saved even if it hasn't changed, since something may have happened to the file.
fn Progress.save_now(edit self) {
  if @latest is none { return }
  @latest_stage = :urgent
  game_changed.wake_all()
}

fn Progress.stage(self) -> Stage { @latest_stage }

fn Progress.trouble(self) -> Trouble? { @last_trouble }

// Returns the game if it's waiting to be saved.
fn Progress.begin_save(edit self) -> Save? {
  if @latest_stage is not :due | :urgent { return none }
  @latest_stage = :writing
  @latest
}

fn Progress.end_save(edit self, trouble: Trouble?) {
  // A change that came during the write is still waiting.
  if @latest_stage is :writing { @latest_stage = :tried }
  @last_trouble = trouble
  news.wake_all()
}

// Saves each change that's offered, until it's canceled.
pub fn run(edit file: SaveFile) {
  while game_changed.wait_for_item(() => Autosave.begin_save()) is :ok(saved) {
    var trouble: Trouble? = none
    file.write(saved) catch e { trouble = e }
    Autosave.end_save(trouble)
    _ = game_changed.wait_until(rest, () => Autosave.stage() is :urgent)
  }
}

// Waits until every change so far has been tried.
pub fn catch_up() {
  _ = news.wait_until(patience, () => Autosave.stage() is :tried)
}
