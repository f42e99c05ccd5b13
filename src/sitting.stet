// The game while it's on the terminal. This joins the screen, the keys and the saving.
import extra/term_ui as ui
import ./app { App }
import ./autosave { Autosave }
import ./keys
import ./quitting { Quitting }
import ./view

pub data Sitting { app: App, quitting: Quitting = :no }

// This runs again after every key, timer or try at saving.
pub fn Sitting.update(edit self) {
  has_save_failed = Autosave.trouble() is not none
  ui.with_size((columns, rows) => {
    view.show(@app, @quitting, has_save_failed, columns, rows)
    keys.handle(edit @app, edit @quitting, is_visible: view.fits(columns, rows))
  })

  Autosave.offer(@app.saved())
  @quitting.follow_save()
}
