// Draws the hill from above. A cell is two columns wide, which makes it about square.
import extra/tui { Frame, Style }
import ./attempt { Attempt }
import ./grid { Cell }
import ./hill { Ground }
import ./palette
import ./plan { dusk }
import ./scene { SheepId }

pub const width = grid.columns * 2

// How many beats ahead the dog's path is shown.
const path_beats = 6

// Each kind of ground has its own glyphs too, so the hill can be read without color. `lit` is its
// background where sheep would fear the dog.
data Look { glyphs: Str, color: u8, background: u8, lit: u8 }

table look(ground: Ground) -> Look {
  :grass   => Look { glyphs: "  ", color: 71, background: 22, lit: 28 }
  :heather => Look { glyphs: "\"\"", color: 176, background: 53, lit: 90 }
  :pen     => Look { glyphs: "..", color: 179, background: 58, lit: 58 }
  :wall    => Look { glyphs: "▒▒", color: 250, background: 240, lit: 240 }
  :water   => Look { glyphs: "~~", color: 117, background: 25, lit: 25 }
  :crag    => Look { glyphs: "/\\", color: 248, background: 237, lit: 237 }
  :fence   => Look { glyphs: "##", color: 222, background: 94, lit: 94 }
}

pub fn draw(edit frame: Frame, attempt: Attempt) {
  now = attempt.scene()
  for cell in grid.all_cells() {
    ground = attempt.timeline.hill.at(cell)
    glyphs = if ground is :grass and has_tuft(cell) { " ," } else { look(ground).glyphs }
    style = ground_style(attempt, cell)
    put(edit frame, cell, glyphs, style)

    // It takes 256 colors to show `lit`, so there's a mark too. That's only in the first column,
    // which leaves the second to tell grass from heather, and lets his path cover it.
    if ground is :grass | :heather and now.dog.frightens(cell) {
      put(edit frame, cell, ":", Style { ..style, color: palette.reach })
    }
  }

  for ahead in attempt.timeline.scenes[
    attempt.playhead..=min(attempt.playhead + path_beats, dusk)
  ] {
    style = Style { ..ground_style(attempt, ahead.dog.at), color: palette.path, bold: true }
    put(edit frame, ahead.dog.at, "•", style)
  }

  put(edit frame, now.dog.at, "@{palette.whistle_letter(now.dog.command)}", palette.collie)
  for id in now.sheep_ids() { draw_sheep(edit frame, attempt, id) }
}

// Tufts are only for looks, and are scattered by a pattern that doesn't show as stripes.
fn has_tuft(cell: Cell) -> Bool {
  (cell.x * cell.x * 3 + cell.y * cell.y * 5 + cell.x * cell.y) % 11 == 4
}

fn ground_style(attempt: Attempt, cell: Cell) -> Style {
  ground = look(attempt.timeline.hill.at(cell))
  background = if attempt.scene().dog.frightens(cell) { ground.lit } else { ground.background }
  Style { color: :numbered(ground.color), background: :numbered(background) }
}

// A sheep is its letter, and an arrow for the way that it just moved.
fn draw_sheep(edit frame: Frame, attempt: Attempt, id: SheepId) {
  sheep = attempt.scene().sheep(id)
  arrow = sheep.came_from.direction_to(sheep.at)?.arrow else " "
  style = Style { ..palette.fleece(id, sheep), underline: id == attempt.chosen_sheep }
  put(edit frame, sheep.at, id.letter() + arrow, style)
}

fn put(edit frame: Frame, cell: Cell, glyphs: Str, style: Style) {
  frame.put(cell.x * 2, cell.y, glyphs, style)
}
