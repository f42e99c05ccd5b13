// All that q does. It saves the game and then quits. If the save fails, it tells her why, and asks
// whether to quit anyway.
import extra/term_ui as ui
import extra/tui { Key, Mods }
import ./app { App }
import ./autosave { Autosave }
import ./save_file { Trouble }

// Time to read and drop the keys that she typed while a slow save held up the whole program.
// Without it, an impatient second q would answer a question that she hadn't seen.
const question_delay = 20ms

pub type Quitting = no | saving | asking(Trouble)

// Returns false if the key is left for the game.
pub fn Quitting.take_key(edit self, key: Key, mods: Mods, edit app: App, is_visible: Bool) -> Bool {
  is_q = key is :char('q') and mods is :plain

  // A terminal that's too small has no room for the question.
  if not is_visible {
    if is_q { ui.quit() }
    return is_q
  }

  match self {
    :no => {
      if not is_q { return false }
      app.interrupt()
      Autosave.save_now()
      self = :saving
    }
    :saving => {}  // The key is dropped.
    :asking(_) => if is_q { ui.quit() } else { self = :no }
  }

  true
}

// Quits or asks, once the save that q began has been tried.
pub fn Quitting.follow_save(edit self) {
  if self is not :saving or Autosave.stage() is not :tried { return }
  trouble = Autosave.trouble() else return ui.quit()
  if ui.after("question", question_delay) { self = :asking(trouble) }
}

// Whether q has saved the game as it now stands.
pub fn Quitting.has_saved(self) -> Bool {
  self is :saving and Autosave.stage() is :tried and Autosave.trouble() is none
}
