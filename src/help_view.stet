// The keys at the foot of the screen, and the page of rules that ? opens.
import extra/term_ui as ui
import extra/tui { Run, Style }
import ./dog { Command }
import ./palette
import ./sheep { max_gap }

const about_the_aim: Text = "Bring every ewe (A) and her lamb (a) into the pen before dusk, with "
  + "the few whistles that you have. The same whistles always give the same gather."

const about_the_dog: Text = "The dog (@) keeps to a command until the next. Dots show his path. He "
  + "circles the ewes clockwise for left, and the other way for right. Sheep move away from him "
  + "within his reach, which shrinks when he lies down. A colon marks the grass (:) and heather "
  + "(:\") within it. With 256 colors they're lighter too."

const about_lambs: Text = "A lamb rests for a beat after each step, and for two in heather (\"\"). "
  + "A ewe who's more than {max_gap} steps from her lamb runs back to it, dog or no dog. The gap "
  + "bars under the timeline show that coming, and ! is where it happened."

const about_walls = "Sheep can't cross walls (▒▒) or water (~~), but the dog can."

const keys: List<(Text, Text)> = [
  ("l r w d", "whistle at this beat: circle left, circle right, walk up, lie down"),
  ("← →  Space", "rewind or step a beat, and play or pause"),
  ("↑ ↓  Home End", "go to the previous or next whistle, or the start or end"),
  ("[ ]  x", "shift the highlighted whistle earlier or later, or remove it"),
  ("u c  h  b", "undo, clear all whistles, get a hint, and bring back your best win"),
  ("t", "take the hints that you've had, each at its own beat"),
  ("Tab  n p  q", "ask another sheep why, go to the next or previous hill, and quit"),
]

// This goes under a row that has the title.
pub fn page() {
  ui.label("")
  ui.column(gap: 1, () => {
    ui.text(about_the_aim)
    ui.text(about_the_dog)

    // The page fills all 24 rows, so there's no blank one to spare between these two.
    ui.column(() => {
      ui.text(about_lambs)
      ui.text(about_walls)
    })

    ui.column(() => {
      for (names, meaning) in keys {
        ui.styled_text([
          Run { text: names + " ".repeat(14 - names.char_count()), style: palette.strong },
          Run { text: meaning },
        ])
      }
    })

    ui.row(gap: 1, () => {
      ui.label("The game is saved as you play, except with --no-save.")
      ui.label("Press any key to go back.", style: palette.faint)
    })
  })
}

pub fn footer() {
  whistles = Command.all.map(command => {
    key_runs("{command.key}", command.title, Style {
      color: palette.whistle_color(command),
      bold: true,
    })
  })

  key_row(whistles + plain_keys([("x", "remove"), ("u", "undo"), ("b", "best")]))
  key_row(plain_keys([
    ("← →", "step"),
    ("↑ ↓", "whistles"),
    ("[ ]", "shift"),
    ("Space", "play"),
    ("n p", "hill"),
    ("h", "hint"),
    ("?", "help"),
    ("q", "quit"),
  ]))
}

fn key_row(entries: [List<Run>]) {
  ui.row(gap: 2, () => {
    for runs in entries { ui.styled_text(runs, wraps: false) }
  })
}

fn plain_keys(pairs: [(Str, Str)]) -> List<List<Run>> {
  pairs.map(((names, meaning)) => key_runs(names, meaning, palette.strong))
}

fn key_runs(names: Str, meaning: Str, style: Style) -> List<Run> {
  [Run { text: names, style }, Run { text: " {meaning}", style: palette.faint }]
}
