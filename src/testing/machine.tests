// Runs the real main on a simulated machine, where several games can share one disk.
import file_details
import extra/tui
import server/scenarios { CommandResult, HostProcess, main_host, start_command, wait }
import ../main
import ./samples { choice }
import ./screen { Screen }

pub const path = "saves/game"
pub const usual = "--save {path}"

// Runs a scene on a machine that has a folder for the save, and nothing in it.
pub fn on_machine(scene: fn()) {
  scenarios.run(main.main, autostart: false, settings: ["HOME=/home/ann"], () => {
    main_host().edit_disk(disk => disk.folders["saves"] = true)
    scene()
  })
}

pub fn screen_of(game: HostProcess) -> Screen {
  var pane = tui.Pane.new(80, 24, 0)
  _ = pane.push(game.terminal_output().bytes)
  Screen { text: pane.frame(0).text() }
}

pub fn start(arguments: Str = usual) -> HostProcess {
  game = start_command(arguments, has_terminal: true)
  wait(100ms)
  expect screen_of(game).contains("whistles left")
  game
}

// Returns the screen after these keys.
pub fn press(game: HostProcess, keys: Str) -> Screen {
  game.type_text(keys)
  wait(100ms)
  screen_of(game)
}

pub fn quit(game: HostProcess, keys: Str = "q") -> Int? {
  game.type_text(keys)
  game.wait_for_exit(5s)
}

// The two message rows after a q that doesn't quit, as one line.
pub fn question_after(game: HostProcess, keys: Str = "q") -> Text {
  expect quit(game, keys) is none
  screen_of(game).message()
}

// Returns the exit code after these keys have brought up the question, and q has answered it.
pub fn quit_anyway(game: HostProcess, keys: Str = "q") -> Int? {
  expect question_after(game, keys).ends_with(choice)
  quit(game)
}

pub fn set_mode(name: Path, mode: Int) {
  main_host().run_function(() => file_details.chmod(name, mode) catch e { panic("{e}") })
}

// How a game ends that can't open this save.
pub fn refusal(file: Str, trouble: Str) -> CommandResult {
  CommandResult { exit_code: 1, stderr: "whistle: can't open {file}: {trouble}\n" }
}
