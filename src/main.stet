// whistle
//
// Runs the game on the terminal until the player quits, and keeps it for her next sitting.
import cli
import io
import screen_io { ScreenIo }
import sockets
import tasks
import terminal
import extra/term_ui as ui
import ./app { App }
import ./autosave { Autosave, Progress }
import ./save_file { SaveFile }
import ./view

// Whistle Them Down the Hill: a puzzle of timing a sheepdog's commands.
data Options {
  save: cli.File?,  // keep the game in this file, and not in ~/.local/state/whistle/save.json
  no_save: Bool,    // play a new game, and read and write nothing
} where save is none or not no_save, "--save and --no-save can't be used together"

Options is cli.Cli { save as "--save FILE" }

// How long the program has to finish after a signal such as SIGTERM.
const time_to_stop = 5s

// Time to read and drop the keys that she typed while a slow save held up the whole program.
// Without it, an impatient second q would answer a question that she hadn't seen.
const question_delay = 20ms

fn show_and_offer(edit app: App) {
  view.show(edit app, Autosave.trouble() is not none)
  Autosave.offer(app.saved())
  if ui.is_pressed(:char('q')) {
    app.start_quitting()
    Autosave.save_now()
  }

  if app.quitting is :saving and Autosave.stage() is :tried { quit_or_ask(edit app) }

  // Ctrl-Z stops the saving too, and a suspended game may never be resumed.
  ui.intercept_keys(event => {
    if event is :key(:char('z'), :ctrl) { autosave.catch_up() }
    false
  })
}

fn quit_or_ask(edit app: App) {
  trouble = Autosave.trouble() else return ui.quit()
  if ui.after("question", question_delay) { app.ask_to_quit_anyway(trouble.message().unquoted()) }
}

// Takes over the terminal, runs the view until it ends, and then puts the terminal back.
fn run_on_screen(edit app: App) -> ui.Ending {
  (ending, received) = terminal.full_screen(time_to_stop, screen => with ScreenIo = screen.io() {
    ui.run(
      edit app,
      ui.Options { uses_mouse: false, redraw_on: autosave.news },
      (edit draft, edit provider) => with ui.View = edit provider { show_and_offer(edit draft) },
    )
  })

  // If a signal stopped the program, it exits by that signal once main has returned.
  if received is some(signal) { Signals.exit_with_signal(signal) }
  ending
}

fn exit_code(ending: ui.Ending) -> u8 {
  match ending {
    :quit => 0
    :interrupted => 130  // as a shell reports Ctrl-C
  }
}

fn play_unsaved() -> u8 {
  var app = App.new()
  with Autosave = Progress.off() {
    exit_code(run_on_screen(edit app)) catch e {
      io.report(1, "whistle: can't use the terminal: {e}")
    }
  }
}

fn run_and_save(edit app: App, edit file: SaveFile) -> ui.Ending {
  tasks.cancel_when_with(edit file, () => run_on_screen(edit app), lent => autosave.run(edit lent))
}

fn play_saved(take file: SaveFile) -> u8 {
  var app = file.open() catch trouble {
    return io.report(1, "whistle: can't open {file.path}: {trouble.message()}")
  }

  with Autosave = Progress.new(app.saved()) {
    code = exit_code(run_and_save(edit app, edit file)) catch e {
      failed = io.report(1, "whistle: can't use the terminal: {e}")

      // A terminal that was there may have failed after she had played.
      if e is terminal.NoTerminal(_) { return failed }
      failed
    }

    // If q has saved the game, another try could only fail when it's too late to ask.
    has_saved =
      app.quitting is :saving and Autosave.stage() is :tried and Autosave.trouble() is none
    if has_saved { code } else { save_at_end(app, edit file, code) }
  }
}

// Returns the exit code, which is `code` unless that would hide a failure.
fn save_at_end(app: App, edit file: SaveFile, code: u8) -> u8 {
  // A second Ctrl-C or hangup mustn't cut the last save short.
  sockets.ignore_signals([:int, :hup, :term, :quit], () => file.write(app.saved())) catch trouble {
    return io.report(max(code, 1), "whistle: couldn't save {file.path}: {trouble.message()}")
  }

  code
}

fn main() -> u8 {
  options = cli.read<Options>("whistle") catch e { return cli.report(e) }
  if options.no_save { return play_unsaved() }
  if options.save is some(named) { return play_saved(SaveFile.at(named.path())) }
  play_saved(
    SaveFile.at_home()
      else return io.report(1, "whistle: HOME isn't set, so give --save FILE or --no-save")
  )
}
