// These tests run the real main on a fake terminal. Time is simulated, so waiting takes no time.
import sockets { FakeSignals }
import system { FakeDisk, FakeEnv, FakeLog, FakeStdin, FakeStdout }
import unix { FakeTerminal }
import ./grid { Cell }
import ./testing/seeing { field_sights }
import ./testing/keyboard { right }

fn env_with_home() -> FakeEnv {
  var env = FakeEnv.new()
  env.vars["HOME"] = "/home/ann"
  env
}

with Env = env_with_home(),
  Fs, Disk, FileInfo, FileControl = FakeDisk.new(),
  Log = FakeLog.new(),
  Signals = FakeSignals.new(),
  Stdin = FakeStdin { input: [], stays_open: true },
  Stdout, Console = FakeStdout.new(),
  Terminal = FakeTerminal.new()

// The cells in which the mark of the dog's reach can be seen after these keys, as (column, row).
fn marked_after(keys: Str, term: Str, has_color: Bool) -> List<(Int, Int)> {
  run_as_written()
  Env.vars["TERM"] = term
  if not has_color { Env.vars["NO_COLOR"] = "1" }
  Stdin.after(1s, keys)
  Stdin.after(2s, "q")
  expect main() == 0

  // The game is gone once it has left the alternate screen.
  sights = field_sights(Stdout.out.cut_bytes("\x1b[?1049l").0, 1)
  grid.all_cells()
    .filter(cell => sights[cell.index()].glyphs.has(':'))
    .map(cell => (Int(cell.x), Int(cell.y)))
}

fn columns_in_row(cells: [(Int, Int)], row: Int) -> List<Int> {
  cells.filter(cell => cell.1 == row).map(cell => cell.0)
}

test "q quits, and the terminal is put back" {
  // If the q were lost, the program would rightly keep running.
  run_as_written()
  Stdin.after(2s, "q")
  expect main() == 0 and Terminal.mode is :normal
  expect Stdout.out.contains("First Light")
}

test "Ctrl-C isn't a success, and gets through the help page" {
  run_as_written()
  Stdin.after(1s, each("\x03", "?\x03"))
  expect main() == 130
}

test "the terminal is put back after SIGTERM" {
  run_as_written()  // If the signal were lost, the program would rightly keep running.
  Signals.after(1s, :term)
  _ = main()
  expect Terminal.mode is :normal and Signals.exit_signal == :term
}

test "it says so if there's no terminal" {
  Terminal.attached = false
  expect main() == 1 and Log.lines.any(line => line.contains("can't use the terminal"))
}

test "it says so if it has nowhere to save" {
  _ = Env.vars.swap_remove("HOME")
  expect main() == 1 and Log.lines.any(line => line.contains("HOME isn't set"))
}

test "on any terminal, the cells around a dog who's lying down are marked" {
  expect marked_after("", each("xterm-256color", "xterm", "screen"), each(true, false))
    == [(10, 0), (11, 0), (12, 0), (10, 1), (12, 1), (10, 2), (11, 2), (12, 2)]
}

test "on any terminal, the grass is marked for three cells each side of a dog who's up" {
  marked = marked_after("w" + right, each("xterm-256color", "xterm"), each(true, false))
  expect columns_in_row(marked, 2) == [8, 9, 10, 12, 13, 14]
}

test "on any terminal, heather is marked as far as he reaches" {
  keys = "ppw" + right.repeat(5)
  marked = marked_after(keys, each("xterm-256color", "xterm"), each(true, false))
  expect columns_in_row(marked, 5) == [2, 3, 4, 5, 6, 7, 8]
}
