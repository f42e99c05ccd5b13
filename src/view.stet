// What the screen shows, and what each key does.
import extra/term_ui as ui
import ./app { App }
import ./field_view
import ./grid

// This runs again after every key or timer, so it changes the state only inside a handler.
pub fn show(edit app: App) {
  ui.label("Whistle Them Down the Hill")
  ui.canvas(width: :fixed(field_view.width), height: :fixed(grid.rows), (edit frame) => {
    field_view.draw(edit frame, app.timeline.hill)
  })

  if ui.is_pressed(:char('q'), help: "quit") { ui.quit() }
  ui.key_help()
}
