// Lays out the screen.
import extra/term_ui as ui
import ./app { App }
import ./field_view
import ./flock_view
import ./grid
import ./help_view
import ./messages
import ./palette
import ./quitting { Quitting }
import ./timeline_view

const width = 80
const height = 24

pub fn fits(columns: Int, rows: Int) -> Bool { columns >= width and rows >= height }

pub fn show(app: App, quitting: Quitting, has_save_failed: Bool, columns: Size, rows: Size) {
  if not fits(columns, rows) {
    ui.text("Make the terminal at least {width} by {height}, or press q to quit.")
    if has_save_failed { save_warning() }
    return
  }

  ui.row(padding: ((columns - width) / 2, (rows - height) / 2), () => {
    ui.column(width: :fixed(width), height: :fixed(height), () => {
      if app.shows_help {
        title("Whistle Them Down the Hill", has_save_failed)
        help_view.page()
      } else {
        header(app, has_save_failed)
        game(app, quitting)
      }
    })
  })
}

fn game(app: App, quitting: Quitting) {
  ui.row(height: :fixed(grid.rows), gap: 1, () => {
    ui.canvas(
      width: :fixed(field_view.width),
      (edit frame) => field_view.draw(edit frame, app.attempt),
    )
    ui.column(width: :fill, () => flock_view.show(app.attempt))
  })

  ui.canvas(height: :fixed(timeline_view.height), (edit frame) => {
    timeline_view.draw(edit frame, app.attempt)
  })

  // The longest reasons for not saving need a third row, which they take from the footer.
  (message, style) = messages.status(app, quitting, width)
  ui.column(height: if quitting is :asking(_) { :fit } else { :fixed(2) }, () => {
    ui.text(message, style: style)
  })

  ui.column(height: :fill, help_view.footer)
}

// The longest name of a hill leaves just enough room for the warning.
fn title(name: Str, has_save_failed: Bool) {
  ui.row(width: :fill, height: :fixed(1), gap: 2, () => {
    ui.label(name, style: palette.strong, width: :fill)
    if has_save_failed { save_warning() }
  })
}

fn save_warning() { ui.label("not saved", style: palette.bad) }

fn header(app: App, has_save_failed: Bool) {
  whistles = app.attempt.timeline.plan
  now = app.attempt.scene()
  ui.row(gap: 3, () => {
    title("{app.attempt.level_index + 1}. {app.attempt.level().name}", has_save_failed)
    ui.label("whistles left {whistles.allowance - whistles.used()}/{whistles.allowance}")
    ui.label("pairs in {now.pairs_penned(app.attempt.timeline.hill)}/{now.pairs.size}")
    ui.label("hills {progress(app)}")
  })
}

// A mark for each hill, which is a star once it's won.
fn progress(app: App) -> Text {
  app.hills_won().map(is_won => if is_won { "★" } else { "·" }).join("")
}
