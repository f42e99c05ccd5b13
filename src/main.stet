// whistle
//
// Runs the game on the terminal until the player quits, and keeps it for her next sitting.
import cli
import io
import screen_io { ScreenIo }
import sockets
import tasks
import terminal
import extra/term_ui as ui
import ./app { App }
import ./autosave { Autosave, Progress }
import ./save_file { SaveFile }
import ./sitting { Sitting }

// Whistle Them Down the Hill: a puzzle of timing a sheepdog's commands.
data Options {
  save: cli.File?,  // keep the game in this file, and not in ~/.local/state/whistle/save.json
  no_save: Bool,    // play a new game, and read and write nothing
} where save is none or not no_save, "--save and --no-save can't be used together"

Options is cli.Cli { save as "--save FILE" }

// How long the program has to finish after a signal such as SIGTERM.
const time_to_stop = 5s

// Takes over the terminal, runs the view until it ends, and then puts the terminal back.
fn run_on_screen(edit sitting: Sitting) -> ui.Ending {
  (ending, received) = terminal.full_screen(time_to_stop, screen => with ScreenIo = screen.io() {
    ui.run(
      edit sitting,
      ui.Options { uses_mouse: false, redraw_on: autosave.news },
      (edit draft, edit provider) => with ui.View = edit provider { draft.update() },
    )
  })

  // If a signal stopped the program, it exits by that signal once main has returned.
  if received is some(signal) { Signals.exit_with_signal(signal) }
  ending
}

fn exit_code(ending: ui.Ending) -> u8 {
  match ending {
    :quit => 0
    :interrupted => 130  // as a shell reports Ctrl-C
  }
}

fn play_unsaved() -> u8 {
  var sitting = Sitting { app: App.new() }
  with Autosave = Progress.off() {
    exit_code(run_on_screen(edit sitting)) catch e {
      io.report(1, "whistle: can't use the terminal: {e}")
    }
  }
}

fn run_and_save(edit sitting: Sitting, edit file: SaveFile) -> ui.Ending {
  tasks.cancel_when_with(
    edit file,
    () => run_on_screen(edit sitting),
    lent => autosave.run(edit lent),
  )
}

fn play_saved(take file: SaveFile) -> u8 {
  app = file.open() catch trouble {
    return io.report(1, "whistle: can't open {file.path}: {trouble.message()}")
  }

  var sitting = Sitting { app }
  with Autosave = Progress.new(sitting.app.saved()) {
    code = exit_code(run_and_save(edit sitting, edit file)) catch e {
      failed = io.report(1, "whistle: can't use the terminal: {e}")

      // A terminal that was there may have failed after she had played.
      if e is terminal.NoTerminal(_) { return failed }
      failed
    }

    // If q has saved the game, another try could only fail when it's too late to ask.
    if sitting.quitting.has_saved() { code } else { save_at_end(sitting.app, edit file, code) }
  }
}

// Returns the exit code, which is `code` unless that would hide a failure.
fn save_at_end(app: App, edit file: SaveFile, code: u8) -> u8 {
  // A second Ctrl-C or hangup mustn't cut the last save short.
  sockets.ignore_signals([:int, :hup, :term, :quit], () => file.write(app.saved())) catch trouble {
    return io.report(max(code, 1), "whistle: couldn't save {file.path}: {trouble.message()}")
  }

  code
}

fn main() -> u8 {
  options = cli.read<Options>("whistle") catch e { return cli.report(e) }
  if options.no_save { return play_unsaved() }
  if options.save is some(named) { return play_saved(SaveFile.at(named.path())) }
  play_saved(
    SaveFile.at_home()
      else return io.report(1, "whistle: HOME isn't set, so give --save FILE or --no-save")
  )
}
