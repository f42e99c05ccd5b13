// Compares the game, on random keys, with a plain model. The model resembles the code on purpose,
// and has to stay apart from it, or one slip could change both.
import random
import ./app { App }
import ./dog { Command }
import ./hill { Hill }
import ./levels { Level }
import ./plan { Whistle }
import ./refusal { Refusal }
import ./scene { Scene }
import ./testing/keyboard { down, end, home, left, random_keys, right, unused_keys, up }
import ./testing/player { Player }
import ./testing/samples { dusk_message }

// The whistles and the playhead before a change, and the farthest that the bars have reached, from
// just before it until now.
data ModelChange { whistles: List<Whistle>, playhead: Int, bars_to: Int }

data ModelWin { whistles: List<Whistle>, beat: Int }

type ModelMessage = brief | refusal | hints | ending

// A plain model of one hill in play, written from README.md and NOTES.md.
data ModelHill {
  whistles: List<Whistle> = [],  // in order of their beats
  playhead: Int = 0,
  won_at: Int? = none,
  has_star: Bool = false,
  wins: List<ModelWin> = [],  // every one that was reached, oldest first
  bars_to: Int = 0,
  changes: List<ModelChange> = [],
  hints_had: Int = 0,
  has_hints_up: Bool = false,
  message: ModelMessage = :brief,
}

// In a list of keys, this stands for quitting and starting again from the save.
const restart = "restart"

fn ModelHill.come_back(edit self) {
  @changes.clear()
  @message = if @has_hints_up { :hints } else { :brief }
  if @playhead >= (@won_at else 60) { @message = :ending }
}

fn ModelHill.press(edit self, key: Str, level: Level, hill: Hill) {
  if unused_keys.has(key) and not @has_hints_up { return }

  before = copy self
  var is_refused = false
  chosen = @whistles.find_last_where(whistle => whistle.beat <= @playhead)
  match key {
    "l" => is_refused = not @whistle(:circle_left, level)
    "r" => is_refused = not @whistle(:circle_right, level)
    "w" => is_refused = not @whistle(:walk_up, level)
    "d" => is_refused = not @whistle(:lie_down, level)
    "[" => is_refused = not (chosen is some(at) and @shift(at, -1))
    "]" => is_refused = not (chosen is some(at) and @shift(at, 1))
    "x" | "\x7f" => if chosen is some(at) { _ = @whistles.remove(at) } else { is_refused = true }
    "c" => {
      @whistles.clear()
      @playhead = 0
      @bars_to = 0
    }
    "u" => if @changes.pop() is some(change) {
      @whistles = change.whistles
      @playhead = change.playhead
      @bars_to = change.bars_to
    } else {
      is_refused = true
    }
    "b" => if @best() is some(best) {
      @whistles = best.whistles
      @playhead = best.beat
    } else {
      is_refused = true
    }
    "h" => @ask_for_hint(level)
    "t" => is_refused = not @take_hints(level)
    else => @playhead = @destination(key)
  }

  if key != "u" and @whistles != before.whistles {
    @changes.push(ModelChange {
      whistles: before.whistles,
      playhead: before.playhead,
      bars_to: before.bars_to,
    })
  }

  if @whistles != before.whistles { @won_at = winning_beat(@whistles, level, hill) }
  last_whistle = @whistles.map(whistle => whistle.beat).max() else 0
  @playhead = @playhead.clamp(0, max(@won_at else 60, last_whistle))
  if @won_at is some(beat) and @playhead >= beat {
    @has_star = true
    @wins.push(ModelWin { whistles: @whistles.filter(whistle => whistle.beat < beat), beat })
  }

  @bars_to = max(@bars_to, @playhead)
  for edit change in @changes { change.bars_to = max(change.bars_to, @bars_to) }

  @message = if @playhead >= (@won_at else 60) { :ending } else { :brief }
  if @has_hints_up and (@message is :brief or key == "h") { @message = :hints }
  if is_refused { @message = :refusal }
}

// The sort is stable, so the older of two that tie comes first.
fn ModelHill.best(self) -> ModelWin? {
  @wins.sorted_by(win => (win.whistles.size, win.beat)).first()
}

fn ModelHill.best_text(self) -> Text {
  best = @best() else return ""
  "best: {best.whistles.size} whistle{if best.whistles.size == 1 { "" } else { "s" }}, beat {best.beat}"
}

fn ModelHill.ask_for_hint(edit self, level: Level) {
  if @message is :hints and @hints_had == level.solution.size {
    @has_hints_up = false
    return
  }

  if @message is :hints or @hints_had == 0 { @hints_had += 1 }
  @has_hints_up = true
}

// Returns false if it's refused.
fn ModelHill.take_hints(edit self, level: Level) -> Bool {
  had = level.solution[..@hints_had]
  own = @whistles.filter(whistle => not had.any(hint => hint.beat == whistle.beat))
  if had.is_empty() or had.size + own.size > level.allowance { return false }
  @whistles = (had + own).sorted_by(whistle => whistle.beat)
  true
}

fn ModelHill.expect_message(self, shown: Str, level: Level) {
  match @message {
    :brief => expect shown == level.brief
    :refusal => expect Refusal.all.any(refusal => shown == refusal.message)
    :hints => {
      expect shown.count(" at beat ") == @hints_had
      is_full = @hints_had == level.solution.size
      expect shown.ends_with(
        if is_full { "(h to hide, t to take)" } else { "(h for more, t to take)" }
      )
    }
    :ending => expect shown.starts_with(if @won_at is none { dusk_message } else { "Every pair" })
  }
}

fn ModelHill.destination(self, key: Str) -> Int {
  beats = @whistles.map(whistle => whistle.beat)
  if key == right { return @playhead + 1 }
  if key == left { return @playhead - 1 }
  if key == home { return 0 }
  if key == end { return @won_at else 60 }
  if key == up { return beats.filter(beat => beat < @playhead).max() else 0 }
  if key == down {
    return beats.filter(beat => beat > @playhead).min() else @playhead
  }

  @playhead
}

// This and `shift` return false if the edit is refused.
fn ModelHill.whistle(edit self, command: Command, level: Level) -> Bool {
  others = @whistles.filter(whistle => whistle.beat != @playhead)
  if others.size == level.allowance or @playhead >= (@won_at else 60) { return false }
  @whistles = (others + [Whistle(@playhead, command)]).sorted_by(whistle => whistle.beat)
  true
}

fn ModelHill.shift(edit self, at: Int, beats: Int) -> Bool {
  from = @whistles[at].beat
  to = from + beats
  if to < 0 or to >= 60 or @whistles.any(whistle => whistle.beat == to) { return false }
  @whistles[at].beat = to
  if @playhead == from { @playhead = to }
  true
}

fn winning_beat(whistles: [Whistle], level: Level, hill: Hill) -> Int? {
  map = level.map.lines()
  var scene = Scene.new(level.map)
  for now in 0..60 {
    scene = scene.next(hill, whistles.first_where(whistle => whistle.beat == now)?.command)
    if scene.sheep_cells().all(at => map[at.y][at.x] == '_') { return now + 1 }
  }

  none
}

fn expect_same_as_model(keys: [Text]) {
  var player = Player.new()
  var hills = List.filled(levels.all.size, ModelHill {}), index = 0
  for key in keys {
    if key == "n" { index = (index + 1) % hills.size }
    if key == "p" { index = (index + hills.size - 1) % hills.size }
    if key == restart {
      player.sitting.app = App.load(player.sitting.app.saved().encode())
    } else {
      player.press(key)
    }

    screen = player.look()

    level = levels.all[index]
    if key == restart {
      for edit left_hill in hills { left_hill.come_back() }
    } else {
      hills[index].press(key, level, player.sitting.app.attempt.timeline.hill)
    }

    model = hills[index]
    expect screen.header().starts_with("{index + 1}. {level.name} ")
    expect screen.header()
      .contains("whistles left {level.allowance - model.whistles.size}/{level.allowance}")
    expect screen.header()
      .ends_with(hills.map(hill => if hill.has_star { "★" } else { "·" }).join(""))
    expect screen.beat() == model.playhead
    expect screen.ruler(model.playhead, 1) == "▼"
    expect screen.gap_bars().size == min(model.bars_to, model.won_at else 60) + 1
    model.expect_message(screen.message(), level)
    expect screen.best() == model.best_text()
    expect player.sitting.app.attempt.timeline.plan.used() == model.whistles.size
    for whistle in model.whistles {
      expect player.sitting.app.attempt.timeline.plan.whistles[whistle.beat] == whistle.command
      expect screen.whistle_mark(whistle.beat) == "{whistle.command.key}"
    }
  }
}

test "the keys do what a plain model does" (seed: u64) {
  var rng = random.new(seed)
  expect_same_as_model(random_keys("wwwlrd[[]]x\x7fuubcnpht\t", 50, edit rng))
}

test "the keys do what a plain model does, with a whistle near the win" (seed: u64) {
  var rng = random.new(seed)
  var keys: List<Text> = List.filled(7 + rng.below(6), right)
  keys += ["d", home, "w", down]
  expect_same_as_model(keys + random_keys("wd[[[]]]xu", 20, edit rng))
}

test "the keys do what a plain model does, with hints at the end of a gather" (seed: u64) {
  var rng = random.new(seed)

  // The first hill starts out won, and the others lost.
  var keys: List<Text> = ["w"]
  for key in random_keys("hhhhhhhhzzzwxucnpt\t", 50, edit rng) {
    keys.push(if key == "z" { unused_keys[rng.below(unused_keys.size)] } else { key })
    if rng.below(6) == 0 { keys.push(end) }
  }

  expect_same_as_model(keys)
}

test "the keys do what a plain model does, with many clears and undos" (seed: u64) {
  var rng = random.new(seed)
  expect_same_as_model(random_keys("wwdxcccuuu", 50, edit rng))
}

test "the keys do what a plain model does, with many wins to choose from" (seed: u64) {
  var rng = random.new(seed)
  var keys: List<Text> = [right, right, right, "w", right, right, "l", end]
  for key in random_keys("wwlrd[[]]xcubbht", 40, edit rng) {
    keys.push(key)
    if rng.below(3) == 0 { keys += [end, up] }
  }

  expect_same_as_model(keys)
}

test "the keys do what a plain model does, over many sittings" (seed: u64) {
  var rng = random.new(seed)
  var keys: List<Text> = ["w"]
  for key in random_keys("wwwlrd[]]xuucbhhhtnp", 40, edit rng) {
    keys.push(key)
    if rng.below(8) == 0 { keys.push(end) }
    if rng.below(6) == 0 { keys.push(restart) }
  }

  expect_same_as_model(keys)
}

test "the keys do what a plain model does, with hints taken among her own whistles" (seed: u64) {
  var rng = random.new(seed)
  var keys: List<Text> = List.filled(rng.below(levels.all.size), "n")
  for key in random_keys("hhhttttwwlrd[]xuucb", 40, edit rng) {
    keys.push(key)
    if rng.below(10) == 0 { keys.push(restart) }
  }

  expect_same_as_model(keys)
}
