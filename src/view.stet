// What the screen shows, and what each key does.
import extra/term_ui as ui
import extra/tui { Key, Mods, Style }
import ./app { Action, App }
import ./dog { Command }
import ./field_view
import ./flock_view
import ./grid
import ./help_view
import ./messages
import ./palette
import ./timeline_view

const width = 80
const height = 24
const beat_time = 220ms

const bindings: List<(Key, Action)> = [
  (:right, :step),
  (:left, :rewind),
  (:home, :go_to_start),
  (:end, :go_to_end),
  (:up, :previous_whistle),
  (:down, :next_whistle),
  (:char(' '), :play_or_pause),
  (:char('['), :shift(:earlier)),
  (:char(']'), :shift(:later)),
  (:char('x'), :remove_whistle),
  (:backspace, :remove_whistle),
  (:char('c'), :clear),
  (:char('u'), :undo),
  (:char('b'), :recall_best),
  (:char('h'), :hint),
  (:char('t'), :take_hints),
  (:tab, :next_sheep),
  (:char('n'), :next_level),
  (:char('p'), :previous_level),
  (:char('?'), :toggle_help),
]

// This runs again after every key or timer, so it changes the state only inside a handler. It
// leaves a q that has to save first to its caller.
pub fn show(edit app: App, has_save_failed: Bool = false) {
  ui.with_size((columns, rows) => {
    if columns < width or rows < height {
      ui.text("Make the terminal at least {width} by {height}, or press q to quit.")
      if has_save_failed { save_warning() }
      if ui.is_pressed(:char('q')) { ui.quit() }
      return
    }

    ui.row(padding: ((columns - width) / 2, (rows - height) / 2), () => {
      ui.column(width: :fixed(width), height: :fixed(height), () => {
        if app.shows_help {
          title("Whistle Them Down the Hill", has_save_failed)
          help_view.page()
        } else {
          header(app, has_save_failed)
          game(app)
        }
      })
    })

    // The game takes keys and plays on only while it can be seen.
    handle_keys(edit app)
  })
}

fn game(app: App) {
  ui.row(height: :fixed(grid.rows), gap: 1, () => {
    ui.canvas(
      width: :fixed(field_view.width),
      (edit frame) => field_view.draw(edit frame, app.attempt),
    )
    ui.column(width: :fill, () => flock_view.show(app.attempt))
  })

  ui.canvas(height: :fixed(timeline_view.height), (edit frame) => {
    timeline_view.draw(edit frame, app.attempt)
  })

  // The longest reasons for not saving need a third row, which they take from the footer.
  (message, style) = messages.status(app, width)
  ui.column(height: if app.message() is :question(_) { :fit } else { :fixed(2) }, () => {
    ui.text(message, style: style)
  })

  ui.column(height: :fill, help_view.footer)
}

// Keeps every key from the game. Ctrl-C and Ctrl-Z still have to get through.
fn take_any_key(handle: fn(Key, Mods)) {
  ui.intercept_keys(event => {
    :key(key, mods) = event else return false
    if mods is :ctrl and key is :char('c') | :char('z') { return false }
    handle(key, mods)
    true
  })
}

fn handle_keys(edit app: App) {
  if app.shows_help { take_any_key((_, _) => app.act(:toggle_help)) }
  if app.quitting is :saving {
    take_any_key((_, _) => {})
  }

  if app.quitting is :asking(_) {
    take_any_key((key, mods) => {
      if key is :char('q') and mods is :plain { ui.quit() } else { app.play_on() }
    })
  }

  for (key, action) in bindings {
    if ui.is_pressed(key) { app.act(action) }
  }

  for command in Command.all {
    if ui.is_pressed(:char(command.key)) { app.act(:whistle(command)) }
  }

  // This gets only the keys that nothing above took, and passes them on.
  ui.on_event(event => {
    if event is :key(_, _) { app.press_unused_key() }
    false
  })

  if app.is_playing and ui.every("beat", beat_time) { app.tick() }
}

// The longest name of a hill leaves just enough room for the warning.
fn title(name: Str, has_save_failed: Bool) {
  ui.row(width: :fill, height: :fixed(1), gap: 2, () => {
    ui.label(name, style: palette.strong, width: :fill)
    if has_save_failed { save_warning() }
  })
}

fn save_warning() { ui.label("not saved", style: palette.bad) }

fn header(app: App, has_save_failed: Bool) {
  whistles = app.attempt.timeline.plan
  now = app.attempt.scene()
  ui.row(gap: 3, () => {
    title("{app.level_index + 1}. {app.level().name}", has_save_failed)
    ui.label("whistles left {whistles.allowance - whistles.used()}/{whistles.allowance}")
    ui.label("pairs in {now.pairs_penned(app.attempt.timeline.hill)}/{now.pairs.size}")
    ui.label("hills {progress(app)}")
  })
}

// A mark for each hill, which is a star once it's won.
fn progress(app: App) -> Text {
  app.hills_won().map(is_won => if is_won { "★" } else { "·" }).join("")
}
