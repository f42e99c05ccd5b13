// Saves the game in a task of its own, so that no key waits for the disk.
import tasks
import ./save { Save }
import ./save_file { SaveFile, Trouble }

// The changes that come during this rest after a save are saved together, as when a key is held.
const rest = 100ms

// The longest that `catch_up` lets a slow disk hold the game.
const patience = 1s

const game_changed = tasks.Notify.new()

// This is woken after each try at saving.
pub const news = tasks.Notify.new()

// How the screen and the saving task talk to each other.
pub shared port Autosave = Progress {
  offer,
  request_final,
  trouble,
  is_behind,
  is_urgent,
  has_saved_final,
  begin_save,
  end_save,
}

pub type Progress {
  // This is none for a game that isn't saved.
  latest: Save?,
  has_change: Bool = false,
  is_saving: Bool = false,
  // Why the last try failed, if it did.
  last_trouble: Trouble? = none,
  // Whether she has asked to quit with `latest` as it is.
  is_final: Bool = false,
}

// `opened` is the game as it starts, which needs no saving.
pub fn Progress.new(take opened: Save) -> Progress { Progress { latest: opened } }

pub fn Progress.off() -> Progress { Progress { latest: none } }

// Has this saved, unless it's the same as the last that was offered.
fn Progress.offer(edit self, take current: Save) {
  if @latest is none or @latest == current { return }
  @latest = current
  @is_final = false
  @has_change = true
  game_changed.wake_all()
}

// Has the game saved even if it hasn't changed, since something may have happened to the file.
fn Progress.request_final(edit self) {
  if @latest is none { return }
  @is_final = true
  @has_change = true
  game_changed.wake_all()
}

fn Progress.trouble(self) -> Trouble? { @last_trouble }

fn Progress.is_behind(self) -> Bool { @has_change or @is_saving }

fn Progress.is_urgent(self) -> Bool { @is_final and @has_change }

fn Progress.has_saved_final(self) -> Bool {
  @is_final and not @is_behind() and @last_trouble is none
}

// Returns the game if it has changed since the last try.
fn Progress.begin_save(edit self) -> Save? {
  @is_saving = replace(edit @has_change, false)
  if @is_saving { @latest } else { none }
}

fn Progress.end_save(edit self, trouble: Trouble?) {
  @is_saving = false
  @last_trouble = trouble
  news.wake_all()
}

// Saves each change that's offered, until it's canceled.
pub fn run(edit file: SaveFile) {
  while game_changed.wait_for_item(() => Autosave.begin_save()) is :ok(saved) {
    var trouble: Trouble? = none
    file.write(saved) catch e { trouble = e }
    Autosave.end_save(trouble)
    _ = game_changed.wait_until(rest, () => Autosave.is_urgent())
  }
}

// Waits until every change so far has been tried.
pub fn catch_up() {
  _ = news.wait_until(patience, () => not Autosave.is_behind())
}
