// Reads the parts of a screen of 80 by 24 by name. No other test knows which row is which.
import ../dog { Command }
import ../grid { Cell }
import ../plan { Whistle }

pub data Screen { text: Text }

// The first row of each part below the header.
const field_top = 1
const ruler_top = 15
const whistles_top = 16
const gaps_top = 17
const message_top = 20
const footer_top = 22

const panel_left = 49
const panel_width = 31
const first_beat_column = 10

pub fn Screen.contains(self, words: Str) -> Bool { @text.contains(words) }

pub fn Screen.rows(self) -> List<Text> { @text.lines().map(row => copy row) }

fn Screen.row(self, index: Int) -> Text { copy @text.lines()[index] }

// `size` characters of a row, from this column on.
fn Screen.part_of(self, row: Int, column: Int, size: Int) -> Text {
  @row(row).pad_end(200).char_list()[column..column + size].map(char => "{char}").join("")
}

pub fn Screen.above_timeline(self) -> List<Text> { copy @rows()[..ruler_top] }

pub fn Screen.above_message(self) -> List<Text> { copy @rows()[..message_top] }

pub fn Screen.header(self) -> Text { @row(0) }

// What's left once the warning that the game isn't saved has been rubbed out.
pub fn Screen.without_warning(self) -> Screen {
  rows = @rows().map(row => copy row.replace("not saved", " ".repeat(9)).trim_end())
  Screen { text: rows.join("\n") }
}

// This has the panel too, which is beside the field.
pub fn Screen.field_row(self, y: Int) -> Text { @row(field_top + y) }

pub fn Screen.cell(self, at: Cell) -> Text { @part_of(field_top + at.y, 2 * at.x, 2) }

pub fn Screen.panel_row(self, y: Int) -> Text {
  copy @part_of(field_top + y, panel_left, panel_width).trim()
}

// The whole panel, as one line.
pub fn Screen.panel(self) -> Text { List.filled_by(grid.rows, y => @panel_row(y)).join(" ") }

pub fn Screen.dog_line(self) -> Text { copy @panel_row(0).trim_prefix("@  ") }

// What the foot of the panel says of the open hill's best.
pub fn Screen.best(self) -> Text { @panel_row(grid.rows - 1) }

// The playhead's beat, as it's written before the ruler.
pub fn Screen.beat(self) -> Int? {
  (try @row(ruler_top).strip_prefix("beat ")).cut(' ').0.to_int()
}

// The ruler from this beat on, for `size` beats.
pub fn Screen.ruler(self, beat: Int, size: Int) -> Text {
  @part_of(ruler_top, first_beat_column + beat, size)
}

pub fn Screen.whistle_row(self) -> Text { @row(whistles_top) }

pub fn Screen.whistle_mark(self, beat: Int) -> Text {
  @part_of(whistles_top, first_beat_column + beat, 1)
}

// The whistles on the timeline, read as a player would.
pub fn Screen.whistles(self) -> List<Whistle> {
  var whistles = List<Whistle>()
  for beat in 0..60 {
    letter = @whistle_mark(beat)
    if Command.all.first_where(known => letter == "{known.key}") is some(command) {
      whistles.push(Whistle { beat, command })
    }
  }

  whistles
}

pub fn Screen.gap_row(self, pair: Int) -> Text { @row(gaps_top + pair) }

// The first pair's gap bars, of which there's one for each beat that's shown.
pub fn Screen.gap_bars(self) -> List<Char> { @gap_row(0).char_list().split_off(first_beat_column) }

// A message has two rows, and a long one may take a third from the footer.
pub fn Screen.message_row(self, index: Int) -> Text { @row(message_top + index) }

// The two message rows, as one line.
pub fn Screen.message(self) -> Text { copy "{@message_row(0)} {@message_row(1)}".trim() }

pub fn Screen.footer(self) -> List<Text> { copy @rows()[footer_top..] }
