// What each key does.
import extra/term_ui as ui
import extra/tui { Key, Mods }
import ./app { Action, App }
import ./autosave
import ./dog { Command }
import ./quitting { Quitting }

// How long each beat lasts after Space.
pub const beat_time = 220ms

const bindings: List<(Key, Action)> = [
  (:right, :step),
  (:left, :rewind),
  (:home, :go_to_start),
  (:end, :go_to_end),
  (:up, :previous_whistle),
  (:down, :next_whistle),
  (:char(' '), :play_or_pause),
  (:char('['), :shift(:earlier)),
  (:char(']'), :shift(:later)),
  (:char('x'), :remove_whistle),
  (:backspace, :remove_whistle),
  (:char('c'), :clear),
  (:char('u'), :undo),
  (:char('b'), :recall_best),
  (:char('h'), :hint),
  (:char('t'), :take_hints),
  (:tab, :next_sheep),
  (:char('n'), :next_level),
  (:char('p'), :previous_level),
  (:char('?'), :toggle_help),
]

// `is_visible` is false while the terminal is too small to show the game.
pub fn handle(edit app: App, edit quitting: Quitting, is_visible: Bool) {
  ui.intercept_keys(event => {
    :key(key, mods) = event else return false
    intercept(key, mods, edit app, edit quitting, is_visible)
  })

  // The game takes its own keys and plays on only while it can be seen.
  if not is_visible { return }

  for (key, action) in bindings {
    if ui.is_pressed(key) { app.act(action) }
  }

  for command in Command.all {
    if ui.is_pressed(:char(command.key)) { app.act(:whistle(command)) }
  }

  // This gets only the keys that nothing above took, and passes them on.
  ui.on_event(event => {
    if event is :key(_, _) { app.press_unused_key() }
    false
  })

  if app.is_playing and ui.every("beat", beat_time) { app.tick() }
}

// Sees each key before the game does, and returns true to keep it from the game.
fn intercept(
  key: Key,
  mods: Mods,
  edit app: App,
  edit quitting: Quitting,
  is_visible: Bool,
) -> Bool {
  // Ctrl-C and Ctrl-Z always get through, to quit and to suspend.
  if mods is :ctrl and key is :char('c') | :char('z') {
    // Ctrl-Z stops the saving too, and a suspended game may never be resumed.
    if key is :char('z') { autosave.catch_up() }
    return false
  }

  if is_visible and app.shows_help {
    app.act(:toggle_help)
    return true
  }

  quitting.take_key(key, mods, edit app, is_visible)
}
