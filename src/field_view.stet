// Draws the hill from above. A cell is two columns wide, which makes it about square.
import extra/tui { Color, Frame, Style }
import ./grid { Cell }
import ./hill { Ground, Hill }

pub const width = grid.columns * 2

// Each kind of ground has its own glyphs too, so the hill can be read without color.
data Look { glyphs: Str, color: u8, background: u8 }

table look(ground: Ground) -> Look {
  :grass   => Look { glyphs: "  ", color: 71, background: 22 }
  :heather => Look { glyphs: "\"\"", color: 176, background: 53 }
  :pen     => Look { glyphs: "..", color: 179, background: 94 }
  :wall    => Look { glyphs: "▒▒", color: 250, background: 240 }
  :water   => Look { glyphs: "~~", color: 117, background: 25 }
  :crag    => Look { glyphs: "/\\", color: 248, background: 237 }
  :fence   => Look { glyphs: "##", color: 222, background: 130 }
}

pub fn draw(edit frame: Frame, hill: Hill) {
  for cell in grid.all_cells() {
    ground = look(hill.at(cell))
    style = Style { color: :numbered(ground.color), background: :numbered(ground.background) }
    frame.put(cell.x * 2, cell.y, ground.glyphs, style)
  }
}
