// The looks that the field, the timeline and the panels have in common.
import extra/tui { Color, Style }
import ./dog { Command }
import ./scene { SheepId }
import ./sheep { Sheep }

pub const path: Color = :numbered(229)

// The mark of the dog's reach. With 16 colors, one in the grass's own color would be green on
// green.
pub const reach: Color = :numbered(231)
pub const collie = Style { color: :numbered(231), background: :numbered(16), bold: true }
pub const alarm = Style { color: :numbered(231), background: :numbered(160), bold: true }
pub const faint = Style { dim: true }
pub const strong = Style { bold: true }
pub const good = Style { color: :green, bold: true }
pub const bad = Style { color: :red, bold: true }

// A ewe and her lamb have the same color of mark on their fleeces.
const marks: [u8; 3] = [20, 125, 22]

pub fn fleece(id: SheepId, sheep: Sheep) -> Style {
  if sheep.reason is :returning { return alarm }
  background: Color = :numbered(if id.is_lamb { 223 } else { 231 })
  Style { color: :numbered(marks[id.pair]), background, bold: not id.is_lamb }
}

pub table whistle_color(command: Command) -> Color {
  :circle_left  => :cyan
  :circle_right => :magenta
  :walk_up      => :yellow
  :lie_down     => :numbered(75)
}

// A whistle is shown as the key that places it.
pub fn whistle_letter(command: Command) -> Text { "{command.key}" }
