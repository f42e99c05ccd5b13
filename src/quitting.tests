// Ending the game: first the question on the screen, and then the real main on a simulated machine.
import sim
import system { FsError }
import unix
import server/scenarios { HostProcess, read_file, remove_file, set_disk_fault, wait, write_file }
import ./keys { many_keys }
import ./levels
import ./testing/keyboard { end, right }
import ./testing/machine {
  on_machine, path, press, question_after, quit, quit_anyway, screen_of, start,
}
import ./testing/player { Player, screen_after }
import ./testing/samples { choice }

// A player who has typed these keys and then q, and is being asked whether to quit anyway.
fn asking_after(keys: Str, trouble: Trouble = :replaced) -> Player {
  var player = Player.new(keys + "q")
  player.trouble = trouble
  _ = player.look()
  player.session.advance(question_delay)
  _ = player.look()

  // The question stays without the trouble, and the screen can then be compared with a plain one.
  player.trouble = none
  player
}

const replaced = "something else has been put in its place"
const replaced_question = "Couldn't save the game: {replaced}. {choice}"

// Starts a new game, and writes over its save from outside.
fn start_replaced() -> HostProcess {
  game = start()
  write_file(path, "hello")
  game
}

test "the question takes the two message rows, and pauses the game" {
  keys = each("w ", "w" + end, "h", "u")
  var player = asking_after(keys)
  plain = screen_after(keys)
  news = "Couldn't save the game: something else has been put in its place."
  for _ in 0..3 {
    expect player.look().rows() == plain.above_message() + [news, choice] + plain.footer()
    player.wait_a_beat()
  }
}

test "the question is shown whole, however long its reason is" {
  cause = each(FsError.all)
  trouble = each<Trouble>(:cannot_read(cause), :cannot_write(cause), :cannot_lock(cause))
  var player = asking_after("", trouble)
  screen = player.look()
  wanted = "Couldn't save the game: {trouble.message()}. {choice}"
  expect wanted
    == screen.message() + if wanted.size > 160 { " {screen.message_row(2)}" } else { "" }
  expect screen.above_message() == screen_after("").above_message()
}

test "q answers the question, and any other key but Ctrl-C and Ctrl-Z only puts it away" {
  mods = each(Mods.all)
  before = "w" + right.repeat(3)
  (asking, game_screen) = (asking_after(before), screen_after(before))
  for key in many_keys() {
    var player = copy asking
    player.press_with(key, mods)
    screen = player.look()
    expect player.session.has_quit() == ((key, mods) is (:char('q'), :plain) | (:char('c'), :ctrl))
    is_left_alone = player.session.has_quit() or (mods is :ctrl and key is :char('c') | :char('z'))
    expect if is_left_alone { screen.contains(choice) } else { screen == game_screen }
  }
}

test "the q that asks is the one key for which hints cover the news, or are covered" {
  (keys, plain) = each((end + "h", end), ("hu", "h"))
  var player = asking_after(keys)
  player.press("z")
  expect player.look() == screen_after(plain)
}

test "the question waits while the terminal is too small to show it" {
  var player = asking_after("")
  player.session.resize((70, 20))
  player.press("c")
  _ = player.look()
  player.session.resize((80, 24))
  expect player.look().contains(choice)
}

test "q quits a terminal that's too small, as it says, even if the help was open" {
  var player = Player.new(each("", "?"))
  _ = player.look()
  player.session.resize((70, 20))
  expect player.look().contains("press q to quit")
  player.press("q")
  _ = player.look()
  expect player.session.has_quit()
}

test "q says why a win can't be saved, while there's still time to keep it" with scenarios {
  on_machine(() => {
    game = start_replaced()
    expect question_after(game, "w" + end + "q") == replaced_question
    back = press(game, "c")
    expect back.contains("Every pair is in") and back.contains("whistles  w")
    expect question_after(game) == replaced_question

    remove_file(path)
    expect quit(game) == 0
    next = screen_of(start())
    expect next.contains("hills ★·······") and next.contains("best: 1 whistle, beat 9")
  })
}

test "q asks even if nothing has changed, and a second q quits anyway" with scenarios {
  on_machine(() => {
    game = start_replaced()
    expect quit_anyway(game) == 1 and read_file(path) == "hello"
    expect game.terminal_output().contains("whistle: couldn't save {path}: {replaced}")
  })
}

test "q writes a save again that was emptied, though the game hasn't changed" with scenarios {
  on_machine(() => {
    game = start()
    game.type_text("w" + end)
    wait(1s)
    write_file(path, "")
    expect quit(game) == 0
    next = screen_of(start())
    expect next.contains("hills ★·······") and next.best() == "best: 1 whistle, beat 9"
  })
}

test "with no hint had, a refusal outlasts a key with no use, but not q" with scenarios {
  on_machine(() => {
    game = start_replaced()
    expect press(game, "u").message() == "There's nothing to undo."
    expect press(game, "z").message() == "There's nothing to undo."
    expect question_after(game) == replaced_question
    expect press(game, "z").message() == levels.all[0].brief
  })
}

test "Ctrl-C and signals don't ask, and don't wait for an answer" with scenarios {
  is_asking = each(false, true)
  signal = each<unix.SignalKind?>(none, :hup, :term)
  on_machine(() => {
    game = start_replaced()
    if is_asking { expect question_after(game) == replaced_question }
    if signal is some(kind) { game.signal(kind) } else { game.type_text("\x03") }
    code = game.wait_for_exit(100ms)
    expect if signal is none { code == 130 } else { code is not none }
    expect game.terminal_output().contains("whistle: couldn't save {path}: {replaced}")
  })
}

test "q doesn't ask on a terminal that's too small" with scenarios {
  on_machine(() => {
    game = start_replaced()
    game.resize(70, 20)
    wait(1s)
    expect quit(game) == 1
  })
}

test "a q that's typed before the question appears doesn't answer it" with scenarios {
  delay = each(5ms, 50ms, 2s)
  (first, second) = each(("qq", ""), ("q", "q"), ("w", "qq"))
  on_machine(() => {
    game = start_replaced()
    set_disk_fault(:stalled(path))
    game.type_text(first)
    wait(delay)
    game.type_text(second)
    set_disk_fault(:ok)
    expect question_after(game, "") == replaced_question
  })
}

test "Ctrl-C right behind q still quits" with scenarios {
  on_machine(() => expect quit(start_replaced(), "q\x03") == 130)
}

test "q waits for as long as a slow disk takes to fail" with scenarios {
  on_machine(() => {
    game = start_replaced()
    set_disk_fault(:stalled(path))
    game.type_text("w" + end + "q")
    expect game.wait_for_exit(1m) is none
    set_disk_fault(:ok)
    expect question_after(game, "") == replaced_question
  })
}

test "q doesn't wait for the rest between saves" with scenarios {
  sim.set_max_delay(0ms)
  on_machine(() => {
    game = start()
    game.type_text("w")
    wait(10ms)
    game.type_text("q")
    expect game.wait_for_exit(30ms) == 0
  })
}

// The disk begins to fail before q's save, partway through it or just after it.
test "q either saves the game or says why it can't, whenever the disk fails" with scenarios {
  syncs = each(0..8)
  keys = each("", "w" + end, "w ")
  on_machine(() => {
    game = start()
    set_disk_fault(:error_after(syncs), optional: true)
    before = press(game, keys).without_warning()
    code = quit(game)
    set_disk_fault(:ok)
    if code is none {
      reason = "it can't be written: the system reported an error"
      expect screen_of(game).contains("Couldn't save the game: {reason}.\n{choice}")
      expect quit(game) == 0
    } else {
      expect code == 0
    }

    expect screen_of(start()) == before
  })
}
