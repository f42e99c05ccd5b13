// What each key does.
import extra/term_ui as ui
import extra/tui { Key, Mods }
import ./app { Action, App }
import ./dog { Command }

// How long each beat lasts after Space.
pub const beat_time = 220ms

const bindings: List<(Key, Action)> = [
  (:right, :step),
  (:left, :rewind),
  (:home, :go_to_start),
  (:end, :go_to_end),
  (:up, :previous_whistle),
  (:down, :next_whistle),
  (:char(' '), :play_or_pause),
  (:char('['), :shift(:earlier)),
  (:char(']'), :shift(:later)),
  (:char('x'), :remove_whistle),
  (:backspace, :remove_whistle),
  (:char('c'), :clear),
  (:char('u'), :undo),
  (:char('b'), :recall_best),
  (:char('h'), :hint),
  (:char('t'), :take_hints),
  (:tab, :next_sheep),
  (:char('n'), :next_level),
  (:char('p'), :previous_level),
  (:char('?'), :toggle_help),
]

pub fn handle(edit app: App) {
  if app.shows_help { take_any_key((_, _) => app.act(:toggle_help)) }
  if app.quitting is :saving {
    take_any_key((_, _) => {})
  }

  if app.quitting is :asking(_) {
    take_any_key((key, mods) => {
      if key is :char('q') and mods is :plain { ui.quit() } else { app.play_on() }
    })
  }

  for (key, action) in bindings {
    if ui.is_pressed(key) { app.act(action) }
  }

  for command in Command.all {
    if ui.is_pressed(:char(command.key)) { app.act(:whistle(command)) }
  }

  // This gets only the keys that nothing above took, and passes them on.
  ui.on_event(event => {
    if event is :key(_, _) { app.press_unused_key() }
    false
  })

  if app.is_playing and ui.every("beat", beat_time) { app.tick() }
}

// Keeps every key from the game. Ctrl-C and Ctrl-Z still have to get through.
fn take_any_key(handle: fn(Key, Mods)) {
  ui.intercept_keys(event => {
    :key(key, mods) = event else return false
    if mods is :ctrl and key is :char('c') | :char('z') { return false }
    handle(key, mods)
    true
  })
}
