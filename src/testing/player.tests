// Plays a new game with no terminal and no disk.
import extra/term_ui as ui
import extra/tui { Key, Mods, Style }
import ../app { App }
import ../autosave { Autosave, Progress }
import ../keys { beat_time }
import ../save_file { Trouble }
import ../sitting { Sitting }
import ./screen { Screen }

// Keys and time take effect when she next looks at the screen. With `trouble`, saving is failing
// for that reason.
pub data Player { sitting: Sitting, session: ui.Session, trouble: Trouble? = none }

pub fn Player.new(keys: Str = "", size: (Int, Int) = (80, 24)) -> Player {
  var player = Player { sitting: Sitting { app: App.new() }, session: ui.Session.new(size) }
  player.press(keys)
  player
}

pub fn Player.press(edit self, keys: Str) { @session.send_keys(keys) }

pub fn Player.press_with(edit self, key: Key, mods: Mods) { @session.send_event(:key(key, mods)) }

pub fn Player.wait_a_beat(edit self) { @session.advance(beat_time) }

pub fn Player.look(edit self) -> Screen { Screen { text: @frame().text() } }

fn Player.frame(edit self) -> tui.Frame {
  with Autosave = Progress.off() {
    Autosave.end_save(@trouble)
    @session.render((edit provider) => with ui.View = edit provider { @sitting.update() })
  }
}

pub fn screen_after(keys: Str, size: (Int, Int) = (80, 24)) -> Screen {
  var player = Player.new(keys, size)
  player.look()
}

// All the text on the screen that has such a style, after these keys.
pub fn styled_after(keys: Str, is_wanted: fn(Style) -> Bool) -> Text {
  var player = Player.new(keys)
  player.frame()
    .runs()
    .flat_map(line => line.filter(run => is_wanted(run.style)).map(run => run.text))
    .join("")
}

// The playhead after these keys, and then three beats' time.
pub fn playhead_after_waiting(keys: Str) -> Int {
  var player = Player.new(keys)
  _ = player.look()
  for _ in 0..3 {
    player.wait_a_beat()
    _ = player.look()
  }

  player.sitting.app.attempt.playhead
}

pub fn best_after(keys: Str) -> Text { screen_after(keys).best() }
