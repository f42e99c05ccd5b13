// When the game is saved, and what happens if that fails, by the real main on a simulated machine.
import unix
import server/scenarios { HostProcess, power_loss, read_file, run_command, set_disk_fault, wait }
import ./testing/keyboard { end, left, right }
import ./testing/machine {
  on_machine, path, press, question_after, quit, refusal, screen_of, set_mode, start, usual,
}
import ./testing/samples { choice }

// Opens the third hill, takes away the right to write, and then loses at dusk.
fn start_failing() -> HostProcess {
  game = start()
  _ = press(game, "nn")
  wait(1s)
  expect not screen_of(game).contains("not saved")
  set_mode("saves", 0o555)
  shown = press(game, "w" + end)
  expect shown.header()
    == "3. The Long Field  not saved   whistles left 3/4   pairs in 0/1   hills ········"
  expect shown.message_row(0).starts_with("Dusk, and there are sheep still out.")
  game
}

test "Ctrl-C saves the playhead, and coming back earns no win that's ahead" with scenarios {
  on_machine(() => {
    expect quit(start(), "w" + right.repeat(8) + "\x03") == 130

    game = start()
    expect screen_of(game).beat() == 8
    expect screen_of(game).contains("hills ········") and not screen_of(game).contains("best:")
    expect press(game, "b").contains("You haven't won this hill yet.")
    won = press(game, right)
    expect won.contains("hills ★·······") and won.contains("best: 1 whistle, beat 9")
  })
}

test "the game is saved when its terminal is closed, or it's told to stop" with scenarios {
  signal = each<unix.SignalKind>(:hup, :term)
  on_machine(() => {
    first = start()
    before = press(first, "w" + right.repeat(4))
    first.signal(signal)
    expect first.wait_for_exit(5s) is not none
    expect screen_of(start()) == before
  })
}

test "a win outlasts a kill, and the game that comes after keeps a second out" with scenarios {
  on_machine(() => {
    first = start()
    first.type_text("w" + end)
    wait(1s)
    first.signal(:kill)

    back = screen_of(start())
    expect back.contains("whistles  w") and back.contains("hills ★·······")
    expect back.contains("best: 1 whistle, beat 9")
    expect run_command(usual) == refusal(path, "another game is using it")
    expect screen_of(start("--no-save")).contains("hills ········")
  })
}

test "each change to whistles, hints or a best is on the disk within a second" with scenarios {
  keys = each("x", "]", "c", "u", "h", end, " ", end + "cb")
  on_machine(() => {
    first = start()
    _ = press(first, "w" + right.repeat(8))
    first.type_text(keys)
    wait(1s)
    before = screen_of(first)
    power_loss()
    expect screen_of(start()) == before
  })
}

test "hints that were taken beyond the gap bars are there when she comes back" with scenarios {
  on_machine(() => {
    first = start()
    before = press(first, "nnhht")
    expect before.contains("whistles  w───────d")
    wait(1s)
    power_loss()
    expect screen_of(start()) == before
  })
}

test "changes are saved while keys keep coming" with scenarios {
  on_machine(() => {
    game = start()
    game.type_text("w")
    for step in 0..33 {
      game.type_text(if step % 2 == 0 { right } else { left })
      wait(30ms)
    }

    game.signal(:kill)
    expect screen_of(start()).contains("whistles  w")
  })
}

test "a change is saved before Ctrl-Z suspends the game" with scenarios {
  on_machine(() => {
    game = start()
    game.type_text("w" + end + "\x1a")

    // It leaves the alternate screen as it's suspended.
    while not game.terminal_output().contains("\x1b[?1049l") { wait(1ms) }
    game.signal(:kill)
    expect screen_of(start()).contains("best: 1 whistle, beat 9")
  })
}

test "if the last save fails too, the game says so as it ends" with scenarios {
  (key, code) = each(("q", 1), ("\x03", 130))
  on_machine(() => {
    game = start_failing()
    saved = read_file(path)
    if key == "q" { expect question_after(game).ends_with(choice) }
    expect quit(game, key) == code and read_file(path) == saved
    expect game.terminal_output()
      .contains("whistle: couldn't save {path}: it can't be written: access is denied")
  })
}

test "a save that failed is tried again at the next change, and at the end" with scenarios {
  is_changed = each(true, false)
  on_machine(() => {
    game = start_failing()
    set_mode("saves", 0o755)
    if is_changed { expect not press(game, "x").contains("not saved") }
    expect quit(game) == 0
    expect screen_of(start())
      .contains(if is_changed { "whistles left 4/4" } else { "whistles left 3/4" })
  })
}

test "saving works again after a disk that was full or failing" with scenarios {
  fault = each<scenarios.DiskFault>(:full, :error, :error_after(1))
  on_machine(() => {
    game = start()
    set_disk_fault(fault)
    expect press(game, "w").contains("not saved")
    set_disk_fault(:ok)
    _ = press(game, end)
    wait(1s)
    expect not screen_of(game).contains("not saved")
    power_loss()
    expect screen_of(start()).contains("best: 1 whistle, beat 9")
  })
}
