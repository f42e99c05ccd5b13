// The panel beside the field: what each animal is doing, why the chosen sheep last moved, and the
// hill's best win.
import extra/term_ui as ui
import extra/tui { Run, Style }
import ./attempt { Attempt }
import ./palette
import ./reasons

pub fn show(attempt: Attempt) {
  now = attempt.scene()
  animal_line(false, "@", palette.collie, dog_doing(attempt))
  for id in now.sheep_ids() {
    sheep = now.sheep(id)
    doing = reasons.doing(sheep.reason, sheep.has_moved())
    animal_line(id == attempt.chosen_sheep, id.letter(), palette.fleece(id, sheep), doing)
  }

  ui.label("")
  ui.label("Last move (Tab for another)", style: palette.faint)
  ui.text(reasons.last_move(attempt.timeline.scenes, attempt.beats_played(), attempt.chosen_sheep))

  if attempt.best is some(best) {
    whistles = best.whistles_heard().with_noun("whistle", "whistles")
    ui.spacer()
    ui.label("best: {whistles}, beat {best.beat}", style: palette.good)
  }
}

fn dog_doing(attempt: Attempt) -> Text {
  doing = attempt.scene().dog.command.doing
  match attempt.timeline.dog_work(attempt.beats_played()) {
    :obeying => doing
    :in_the_middle => "in the middle of the flock"
    :blocked => "blocked from {doing}"
  }
}

fn animal_line(is_chosen: Bool, letter: Str, style: Style, doing: Str) {
  ui.styled_text(
    [
      Run { text: if is_chosen { "▸" } else { " " } },
      Run { text: "{letter} ", style },
      Run { text: " {doing}", style: Style { bold: is_chosen } },
    ],
    wraps: false,
  )
}
