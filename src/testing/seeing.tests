// Helpers for the tests of what a player can make out on a terminal.
import extra/tui { Color }
import ../grid { Cell }

// One cell of the field. A glyph that's the color of its background can't be seen, and is a space.
pub data Sight { glyphs: Text, background: Color }

// What each cell of the field looks like once a terminal has been sent `output`, by `Cell.index`.
// `top` is the row of the terminal at which the field starts.
pub fn field_sights(output: [u8], top: Size) -> List<Sight> {
  var pane = tui.Pane.new(80, 24, 0)
  _ = pane.push(output)
  rows = pane.frame(0).runs().map(columns_of)
  grid.all_cells().map(cell => {
    (first, second) = (rows[top + cell.y][2 * cell.x], rows[top + cell.y][2 * cell.x + 1])
    Sight { glyphs: first.glyphs + second.glyphs, background: first.background }
  })
}

fn columns_of(row: List<tui.Run>) -> List<Sight> {
  var columns = row.flat_map(run => {
    background = run.style.background
    is_hidden = run.style.color == background and background is not :usual
    run.text.char_list()
      .map(char => Sight { glyphs: "{if is_hidden { ' ' } else { char }}", background })
  })

  columns.grow_to(80, Sight { glyphs: " ", background: :usual })
  columns
}
