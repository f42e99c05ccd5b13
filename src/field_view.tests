import colors { ColorSupport }
import random
import ./levels
import ./testing/keyboard { left, right }
import ./testing/player { screen_after, styled_after }
import ./testing/playing { random_whistles }
import ./testing/seeing { Sight, field_sights }

fn sights_on(terminal: ColorSupport, attempt: Attempt) -> List<Sight> {
  var frame = Frame.new((width, grid.rows))
  draw(edit frame, attempt)
  field_sights(frame.runs().map(row => tui.format_runs(row, terminal)).join("\r\n").bytes, 0)
}

// What a cell has to tell the player, apart from its kind of ground.
type Sign = animal | path | feared | plain

fn sign_for(cell: Cell, attempt: Attempt) -> Sign {
  now = attempt.scene()
  if cell == now.dog.at or now.sheep_cells().has(cell) { return :animal }
  ahead = attempt.timeline.scenes[attempt.playhead + 1..].first_items(6)
  if ahead.any(scene => scene.dog.at == cell) { return :path }
  is_open = attempt.timeline.hill.at(cell) is :grass | :heather
  if is_open and now.dog.frightens(cell) { :feared } else { :plain }
}

// A random hill, at each of its random whistles and at the end.
fn random_moments(seed: u64) -> List<Attempt> {
  var rng = random.new(seed), moments = List<Attempt>()
  var attempt = Attempt.new(rng.below(levels.all.size))
  for whistle in random_whistles(attempt.level(), edit rng) {
    attempt.go_to(whistle.beat)
    if not attempt.is_won() { attempt.whistle(whistle.command) }
    moments.push(attempt)
  }

  attempt.go_to(dusk)
  moments + [attempt]
}

test "on any terminal, cells look alike only if their ground, path and reach are alike" (
  seed: u64,
) {
  moments = random_moments(seed)
  for terminal in ColorSupport.all {
    var meanings = Map<Text, (Ground, Sign)>()
    for attempt in moments {
      sights = sights_on(terminal, attempt)
      for cell in grid.all_cells() {
        meaning = (attempt.timeline.hill.at(cell), sign_for(cell, attempt))
        if meaning.1 is :animal { continue }
        expect meanings.get_or_insert("{sights[cell.index()]}", meaning) == meaning
      }
    }
  }
}

test "on any terminal, just the empty grass and heather that sheep fear is marked" (seed: u64) {
  for attempt in random_moments(seed) {
    for terminal in ColorSupport.all {
      sights = sights_on(terminal, attempt)
      for cell in grid.all_cells() {
        expect sights[cell.index()].glyphs.has(':') == (sign_for(cell, attempt) is :feared)
      }
    }
  }
}

test "with 256 colors, grass and heather are lighter exactly where sheep fear the dog" {
  // On the seventh hill he walks from the grass into the heather, and then lies down.
  var attempt = Attempt.new(6)
  attempt.whistle(:walk_up)
  attempt.go_to(8)
  attempt.whistle(:lie_down)
  attempt.go_to(each(0, 5, 8, 9))

  sights = sights_on(:ansi256, attempt)
  for cell in grid.all_cells().filter(cell => sign_for(cell, attempt) is not :animal) {
    (dark, light): (u8, u8) = match attempt.timeline.hill.at(cell) {
      :grass => (22, 28)
      :heather => (53, 90)
      else => continue
    }

    is_feared = attempt.scene().dog.frightens(cell)
    expect sights[cell.index()].background == :numbered(if is_feared { light } else { dark })
  }
}

test "the field shows each kind of ground" {
  expect screen_after("nnn").field_row(6).starts_with("~".repeat(20) + " ")
  expect screen_after("nnn").field_row(13).starts_with("\"".repeat(10) + " ")
  expect screen_after("").field_row(0).starts_with("/\\".repeat(5) + " ")
}

test "rewinding shows the same field as before" {
  before = screen_after("w" + right.repeat(2))
  after = screen_after("w" + right.repeat(7) + left.repeat(5))
  expect before.above_timeline() == after.above_timeline()
}

test "the lighter ground is where sheep would fear the dog now" {
  // Lying down, he frightens the eight cells around him. Two beats into his walk he frightens 44.
  // The ewe has just fled from those, but her lamb still hides one.
  (keys, cells) = each(("", 8), ("w" + right.repeat(2), 43))
  expect styled_after(keys, style => style.background == :numbered(28)).char_count() == 2 * cells
}

test "the field shows the dog's next six beats" {
  expect screen_after("nnw").field_row(8).starts_with("@d• • • a A • ")
  expect screen_after("nr" + right.repeat(each(0, 5))).text.count("•") == 6
}
