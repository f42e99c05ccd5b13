// Types into the built program, PROGRAM, on a terminal of its own, and checks what it draws.
//
// Keep this to starting, a key or two and each way of ending. Test whole screens with a ui.Session.
import exec
import net
import settings
import tasks
import extra/tui

// `screen` is a terminal emulator, on which the program's output is played.
type Game { child: exec.Child, terminal: net.ConnId, screen: tui.Pane }

fn Game.start() -> Game {
  program = settings.program("PROGRAM") else panic("PROGRAM isn't set")
  options = exec.Start {
    input: :terminal,
    output: :terminal,
    error: :terminal,
    rows: 24,
    columns: 80,
    // The game saves in the folder that this starts in, and leaves the player's own save alone.
    settings: [exec.EnvVar { name: "HOME", value: "." }],
    input_permit: exec.any_input(),
  }

  :started(child) = exec.start(program, options) else panic("it didn't start")
  terminal = Exec.stream(child, :input) else panic("it has no terminal")
  Game { child, terminal, screen: tui.Pane.new(80, 24, 0) }
}

fn Game.wait_for(edit self, text: Str) {
  while not @screen.frame(0).text().contains(text) {
    output = tasks.limit_waits(10s, () => @terminal.next()) catch _ { none }
    _ = @screen.push(output else panic("it didn't show {text}, but {@screen.frame(0).text()}"))
  }
}

fn Game.press(edit self, keys: Str, expected: Str) {
  @terminal.add(keys.bytes)
  @wait_for(expected)
}

fn Game.expect_exit(self, code: Int) {
  // Read to the end, since it can't end while the terminal's buffer is full.
  while tasks.limit_waits(10s, () => @terminal.next()) is not none {}
  if exec.wait_for_end(@child) != :exited(code) { panic("it didn't exit with {code}") }
}

fn main() {
  var first = Game.start()
  first.wait_for("First Light")
  first.press("w ", "Every pair is in")

  var second = Game.start()
  second.wait_for("another game")
  second.expect_exit(1)

  _ = tasks.sleep(1s)
  _ = exec.stop(first.child, :kill, 0s)

  // The second n comes while the saving task is resting, so it's the hangup that saves it.
  var after_kill = Game.start()
  after_kill.wait_for("best: 1 whistle, beat 9")
  after_kill.press("n", "Away to Me")
  after_kill.press("n", "The Long Field")
  _ = Net.close(after_kill.terminal)
  _ = exec.wait_for_end(after_kill.child)

  var after_hangup = Game.start()
  after_hangup.wait_for("The Long Field")
  after_hangup.terminal.add("q".bytes)
  after_hangup.expect_exit(0)
}
