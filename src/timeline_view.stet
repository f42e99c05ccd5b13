// Draws the timeline, with a column for each beat: a ruler, the whistles, and each pair's gap.
import extra/tui { Frame, Style }
import ./attempt { Attempt }
import ./hill { Hill }
import ./palette
import ./plan { Beat, dusk }
import ./scene { SheepId }
import ./sheep { Pair, max_gap }

// There's room for three pairs.
pub const height = 5

const label_width = 10

// The bars for gaps of one step up to the most that a ewe will bear.
const gap_bars: [Str; max_gap] = ["▁", "▃", "▅", "▇"]

pub fn draw(edit frame: Frame, attempt: Attempt) {
  draw_ruler(edit frame, attempt)
  frame.put(0, 1, "whistles", palette.faint)

  // The star comes first, so that it never hides a whistle on its beat.
  if known_win(attempt) is some(beat) { frame.put(label_width + beat, 1, "★", palette.good) }
  for beat in 0..dusk { draw_whistle(edit frame, attempt, beat) }

  for index in 0..attempt.scene().pairs.size {
    row = 2 + index
    ewe = SheepId { pair: index }
    lamb = SheepId { pair: index, is_lamb: true }
    frame.put(0, row, "gap {ewe.letter()}-{lamb.letter()}", palette.faint)
    for beat in 0..=min(attempt.seen, attempt.timeline.last_beat()) {
      (bar, style) = gap_mark(attempt.timeline.scenes[beat].pairs[index], attempt.timeline.hill)
      frame.put(label_width + beat, row, bar, style)
    }
  }
}

fn draw_ruler(edit frame: Frame, attempt: Attempt) {
  frame.put(0, 0, "beat {attempt.playhead}", palette.strong)
  frame.put(label_width, 0, "·".repeat(dusk), palette.faint)
  for beat in 0..dusk by 10 {
    number = "{beat}"
    is_under_playhead = beat <= attempt.playhead < beat + number.size
    if not is_under_playhead { frame.put(label_width + beat, 0, number, palette.faint) }
  }

  frame.put(label_width + dusk, 0, "| dusk", palette.faint)
  frame.put(label_width + attempt.playhead, 0, "▼", palette.strong)
}

// The beat at which the gather is won, once the player has stepped that far.
fn known_win(attempt: Attempt) -> Beat? {
  if attempt.timeline.is_won_at(attempt.seen) { attempt.timeline.last_beat() } else { none }
}

// A whistle is its letter, followed by a line for as long as the dog obeys it.
fn draw_whistle(edit frame: Frame, attempt: Attempt, beat: Beat) {
  whistles = attempt.timeline.plan
  given_at = whistles.in_force(beat) else return
  command = whistles.whistles[given_at] else panic("a whistle that's in force is in the plan")
  color = palette.whistle_color(command)
  if given_at == beat {
    style = Style { color, bold: true, reverse: attempt.chosen_whistle() == beat }
    frame.put(label_width + beat, 1, palette.whistle_letter(command), style)
  } else if beat < (known_win(attempt) else dusk) {
    frame.put(label_width + beat, 1, if command is :lie_down { "╌" } else { "─" }, Style { color })
  }
}

fn gap_mark(pair: Pair, hill: Hill) -> (Str, Style) {
  gap = pair.gap(hill)
  if gap > max_gap or pair.ewe.reason is :returning { return ("!", palette.alarm) }
  (gap_bars[gap - 1], Style { color: if gap == max_gap { :yellow } else { :green } })
}
