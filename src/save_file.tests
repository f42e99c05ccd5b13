// Opening, locking and writing the save, by the real main on a simulated machine.
import random
import server/scenarios {
  CommandResult, HostProcess, main_host, power_loss, read_file, remove_file, run_command,
  start_command, wait, write_file,
}
import ./app { Action }
import ./testing/keyboard { end, left, right }
import ./testing/machine {
  on_machine, path, press, question_after, quit, quit_anyway, refusal, screen_of, set_mode, start,
  usual,
}
import ./testing/samples { choice, untouched_hill }

// Puts this in place of the entry for a hill, as someone with an editor might.
fn edit_hill(number: Int, entry: Str) {
  var entries = (read_file(path) else panic("nothing was saved")).replace(
    `,{"whistles"`,
    "\n" + `{"whistles"`,
  )
    .trim_suffix("]}")
    .lines()
    .map(line => copy line)
  entries[number - 1] = entry
  write_file(path, entries.join(",") + "]}")
}

const bad_whistles = "whistles that their hill doesn't allow"
const bad_playhead = "a playhead or gap bars that play couldn't give"
const bad_hints = "hints that play couldn't give"
const bad_best = "a best that doesn't win as it says"

// Ways to damage an untouched hill: what's replaced, by what, and what she should be told that it
// has.
const spoilings: List<(Text, Text, Text)> = [
  ("[]", `[{"beat":60,"command":"walk_up"}]`, bad_whistles),
  ("[]", `[{"beat":61,"command":"walk_up"}]`, bad_whistles),
  ("[]", `[{"beat":0,"command":"sit"}]`, bad_whistles),
  (`"playhead":0`, `"playhead":1`, bad_playhead),
  (`"playhead":0`, `"playhead":61`, bad_playhead),
  (`"seen":0`, `"seen":-1`, bad_playhead),
  (`"hints":0`, `"hints":9`, bad_hints),
  (`"hints":0`, `"hints":-1`, bad_hints),
  ("false", "true", bad_hints),
  ("false", "0", bad_hints),
  ("false", `false,"best":{"whistles":[],"beat":9}`, bad_best),
  ("false", `false,"best":{"whistles":[],"beat":99}`, bad_best),
]

// Returns "" if the save opens.
fn reason_to_refuse(contents: Str) -> Text {
  _ = game_in(contents) catch trouble { return trouble.message().unquoted() }
  ""
}

const lock_path = "{path}.lock"

type LockState =
  | missing
  | sound
  | read_only
  | unreadable
  | folder
  | dead_link
  | looped_link
  | no_locks

fn put_lock_in(state: LockState) {
  remove_file(lock_path)
  match state {
    :missing => {}
    :folder => main_host().edit_disk(disk => disk.folders[lock_path] = true)
    :dead_link => link_lock_to("gone/lock")
    :looped_link => link_lock_to("game.lock")
    :sound | :read_only | :unreadable | :no_locks => write_file(lock_path, "")
  }

  if state is :read_only { set_mode("saves/game.lock", 0o444) }
  if state is :unreadable { set_mode("saves/game.lock", 0) }
  if state is :no_locks { main_host().edit_disk(disk => disk.has_flock = false) }
}

fn link_lock_to(target: Path) {
  main_host().run_function(() => {
    file_details.make_symlink(target, "saves/game.lock") catch e { panic("{e}") }
  })
}

test "a hill comes back as it was left, with nothing to undo" with scenarios {
  on_machine(() => {
    first = start()
    before = press(first, "nnw" + right.repeat(12) + left.repeat(4) + "dhh")
    expect quit(first) == 0

    game = start()
    shown = screen_of(game)
    expect shown == before
    expect shown.header().starts_with("3. The Long Field") and shown.beat() == 8
    expect shown.whistle_row().starts_with("whistles  w───────d╌") and shown.gap_bars().size == 13
    expect shown.message_row(0).contains("walk up at beat 0, then lie down at beat 8…")
    expect press(game, "u").contains("There's nothing to undo.")
    won = press(game, right.repeat(6) + "w" + end)
    expect won.contains("Every pair is in") and won.beat() == 25
  })
}

test "a best outlasts a clear and the sitting, and b brings it back" with scenarios {
  on_machine(() => {
    first = start()
    _ = press(first, "nr" + right.repeat(8) + "w" + end + "[[]]" + end + "cn")
    expect quit(first) == 0

    game = start()
    expect screen_of(game).header().starts_with("3. ") and not screen_of(game).contains("best:")
    expect screen_of(game).contains("hills ·★······")
    expect press(game, "p").contains("whistles left 3/3")
    recalled = press(game, "b")
    expect recalled.beat() == 17 and recalled.whistle_row() == "whistles  r─────w──────────★"
    expect recalled.message_row(0).starts_with("Every pair is in")
    undone = press(game, "u")
    expect undone.contains("whistles left 3/3") and undone.beat() == 0
    expect undone.contains("best: 2 whistles, beat 17")
  })
}

test "she comes back paused, with the help closed, ewe A asked and dusk told" with scenarios {
  (keys, plain) = each(("w\t ", "w"), ("w\t?", "w"), (end + "h", end + "hz"), ("w[", "w"))
  on_machine(() => {
    expect quit(start(), keys + "\x03") == 130
    game = start()
    wait(2s)
    expect screen_of(game) == press(start("--no-save"), plain)
  })
}

test "a missing or empty file is a new game" with scenarios {
  is_there = each(false, true)
  on_machine(() => {
    if is_there { write_file(path, "") }
    expect screen_of(start()) == screen_of(start("--no-save"))
  })
}

test "without --save, the game is kept under the home folder" with scenarios {
  on_machine(() => {
    expect quit(start(""), "nq") == 0
    expect read_file("/home/ann/.local/state/whistle/save.json") is not none
    expect screen_of(start("")).header().starts_with("2. ")
  })
}

test "--no-save reads and writes nothing" with scenarios {
  on_machine(() => {
    write_file("/home/ann/.local/state/whistle/save.json", "hello")
    changes = main_host().edit_disk(disk => disk.changes_tried)
    expect quit(start("--no-save"), "w" + end + "q") == 0
    expect main_host().edit_disk(disk => disk.changes_tried) == changes
  })
}

test "--save with --no-save is a usage error" with scenarios {
  on_machine(() => {
    result = run_command("{usual} --no-save", has_terminal: true)
    expect result.exit_code == 2 and read_file(path) is none
  })
}

test "--help names both options" with scenarios {
  on_machine(() => {
    result = run_command("--help")
    expect result.exit_code == 0
    expect result.stdout.contains("--save FILE") and result.stdout.contains("--no-save")
  })
}

test "an unknown option is a usage error" with scenarios {
  on_machine(() => {
    expect run_command("--nope")
      == CommandResult { exit_code: 2, stderr: "whistle: unknown option --nope (see --help)\n" }
  })
}

test "a damaged save is named, and left as it is" with scenarios {
  on_machine(() => {
    expect quit(start(), "w" + end + "nr" + right.repeat(8) + "w" + end + "[[]]" + end + "cnq") == 0
    whole = read_file(path) else panic("nothing was saved")
    best = `"best":{"whistles":[{"beat":0,"command":"walk_up"}]`
    for (contents, damage) in [
      ("hello", Damage.malformed),
      (" ".repeat(max_bytes + 1), Damage.malformed),
      (copy whole[..whole.size / 2], Damage.malformed),
      (whole.replace(best, best.replace("walk_up", "lie_down")), Damage.in_hill(1, :false_best)),
    ] {
      write_file(path, contents)
      expect run_command(usual) == refusal(path, "it's damaged: {damage.message()}")
      expect read_file(path) == contents
    }
  })
}

test "the lowest damaged hill is named, and can be reset without the others" with scenarios {
  on_machine(() => {
    expect quit(start(), "w" + end + "nnq") == 0
    for number in [8, 3] {
      edit_hill(number, untouched_hill.replace(`"hints":0`, `"hints":9`))
      contents = read_file(path)
      expect run_command(usual)
        == refusal(path, "it's damaged: hill {number} has hints that play couldn't give")
      expect read_file(path) == contents
    }

    for number in [8, 3] { edit_hill(number, untouched_hill) }
    back = press(start(), "pp")
    expect back.contains("hills ★·······") and back.contains("best: 1 whistle, beat 9")
  })
}

test "a missing field outranks a lower hill that play couldn't give" with scenarios {
  on_machine(() => {
    expect quit(start()) == 0
    edit_hill(2, untouched_hill.replace(`"hints":0`, `"hints":9`))
    edit_hill(5, untouched_hill.replace(`"seen":0,`, ""))
    expect run_command(usual) == refusal(path, "it's damaged: it's cut short, or isn't a save")
  })
}

test "whatever the damage to its hills, a save names the lowest" (seed: u64) {
  var rng = random.new(seed)
  open_hill = 1 + rng.below(8)
  picks = List.filled_by(8, _ => spoilings.get(rng.below(2 * spoilings.size)))
  var entries = picks.map(pick => {
    if pick is some((good, bad, _)) {
      untouched_hill.replace(good, bad)
    } else {
      copy untouched_hill
    }
  })

  for index, pick in picks {
    (_, _, flaw) = pick else continue
    whole = `{"open_hill":` + "{open_hill},\"hills\":[{entries.join(",")}]" + `}`
    expect reason_to_refuse(whole) == "it's damaged: hill {index + 1} has {flaw}"
    expect reason_to_refuse(whole[..whole.size - 1])
      == "it's damaged: it's cut short, or isn't a save"
    expect reason_to_refuse(whole.replace(`"hills":[`, `"hills":[` + "{untouched_hill},"))
      == "it's damaged: it doesn't have this game's hills"
    entries[index] = untouched_hill
  }
}

test "a save that can't be read isn't taken for a new game" with scenarios {
  on_machine(() => {
    expect run_command("--save saves") == refusal("saves", "it can't be read: it's a folder")
    write_file(path, "")
    main_host().edit_disk(disk => disk.denied = [path])
    expect run_command(usual) == refusal(path, "it can't be read: access is denied")
  })
}

test "a save in a folder that doesn't exist is refused, and no folder is made" with scenarios {
  on_machine(() => {
    expect run_command("--save gone/game") == refusal("gone/game", "its folder doesn't exist")
    expect not main_host().edit_disk(disk => disk.is_folder("gone"))
  })
}

test "a second game is kept out by any name, until the first is killed" with scenarios {
  name = each(path, "saves/../{path}", "link")
  on_machine(() => {
    main_host().run_function(() => file_details.make_symlink(path, "link") catch e { panic("{e}") })
    expect quit(start(), "nq") == 0
    saved = read_file(path)

    first = start()
    expect run_command("--save {name}") == refusal(name, "another game is using it")
    expect read_file(path) == saved
    expect screen_of(start("--save saves/other")).header().starts_with("1. ")

    first.signal(:kill)
    expect screen_of(start("--save {name}")).header().starts_with("2. ")
  })
}

test "of several games that start at once, just one gets the save" with scenarios {
  on_machine(() => {
    games = List.filled_by(3, _ => start_command(usual, has_terminal: true))
    wait(1s)
    expect games.map(game => game.exit_code() else 0).sorted() == [0, 1, 1]
  })
}

test "a game never writes over what was put in its save's place" with scenarios {
  contents = each("hello", App.new().saved().encode())
  on_machine(() => {
    game = start()
    write_file(path, contents)
    expect quit_anyway(game, "wq") == 1 and read_file(path) == contents
  })
}

test "a game whose lock was removed leaves the save to the game that came after" with scenarios {
  on_machine(() => {
    first = start()
    remove_file("{path}.lock")
    second = start()
    expect quit_anyway(first, "nq") == 1 and read_file(path) is none
    expect quit(second, "pq") == 0 and screen_of(start()).header().starts_with("8. ")
  })
}

test "a game keeps its lock while the save's folder is away" with scenarios {
  on_machine(() => {
    game = start()
    main_host().run_function(() => io.rename("saves", "away") catch e { panic("{e}") })
    expect press(game, "w").contains("not saved")
    main_host().run_function(() => io.rename("away", "saves") catch e { panic("{e}") })
    expect run_command(usual) == refusal(path, "another game is using it")
    expect quit(game) == 0
  })
}

test "a save that can't be written can still be played, unless it's in use" with scenarios {
  is_lock_writable = each(true, false)
  on_machine(() => {
    expect quit(start(), "nq") == 0
    first = start()
    set_mode("saves", 0o555)
    if not is_lock_writable { set_mode("saves/game.lock", 0o444) }
    expect run_command(usual) == refusal(path, "another game is using it")
    expect quit_anyway(first) == 1
    expect screen_of(start()).header().starts_with("2. ")
  })
}

test "a game that couldn't make its lock saves once it can" with scenarios {
  on_machine(() => {
    set_mode("saves", 0o555)
    game = start()
    set_mode("saves", 0o755)
    expect quit(game, "nq") == 0 and screen_of(start()).header().starts_with("2. ")
  })
}

test "a lock file that can't be used is named as the reason" with scenarios {
  (is_folder, cause) = each((true, "it's a folder"), (false, "access is denied"))
  reason = "its .lock file can't be used: {cause}"
  on_machine(() => {
    if is_folder {
      main_host().edit_disk(disk => disk.folders[lock_path] = true)
    } else {
      write_file(lock_path, "")
      set_mode("saves/game.lock", 0o444)
    }

    game = start()
    expect question_after(game, "wq") == "Couldn't save the game: {reason}. {choice}"
    expect quit(game) == 1
    expect game.terminal_output().contains("whistle: couldn't save {path}: {reason}")
  })
}

test "the lock is blamed exactly when it's there and at fault, and the save otherwise"
    with scenarios {
  state = each(LockState.all)
  is_folder_writable = each(true, false)
  is_playing = each(false, true)
  on_machine(() => {
    early: HostProcess? = if is_playing { start() } else { none }
    if not is_playing { write_file(lock_path, "") }
    put_lock_in(state)
    if not is_folder_writable { set_mode("saves", 0o555) }
    game = early else start()

    if state is not :missing | :sound {
      expect question_after(game)
        .starts_with("Couldn't save the game: its .lock file can't be used: ")
    } else if not is_folder_writable {
      expect question_after(game)
        == "Couldn't save the game: it can't be written: access is denied. {choice}"
    } else {
      expect quit(game) == 0
    }
  })
}

test "however the game stops, the save is one that it had" with scenarios {
  var model = App.new(), saves: List<Text> = []
  for action in [Action.whistle(:walk_up), :go_to_end, :hint, :next_level] {
    model.act(action)
    saves.push(model.saved().encode())
  }

  on_machine(() => {
    expect quit(start(), "wq") == 0
    var code: Int? = none
    simulate(() => {
      game = start_command(usual, has_terminal: true)
      for key in [end, "h", "n"] {
        game.type_text(key)
        wait(200ms)
      }

      game.type_text("q")
      code = game.wait_for_exit(1m)
      if code is none and screen_of(game).contains(choice) {
        game.type_text("q")
        code = game.wait_for_exit(1m)
      }
    })

    power_loss()
    saved = read_file(path) else panic("the save is gone")
    expect saves.has(saved)
    if code == 0 { expect saved == saves[3] }
    _ = start()
  })
}
