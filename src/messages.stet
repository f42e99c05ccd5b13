// The words and the style of the message under the timeline.
import extra/tui { Style }
import ./app { App }
import ./attempt { Attempt }
import ./palette
import ./quitting { Quitting }
import ./save_file { Trouble }
import ./win { score_of }

// `width` is how many characters fit in a row.
pub fn status(app: App, quitting: Quitting, width: Int) -> (Text, Style) {
  if quitting is :asking(trouble) { return (question(trouble, width), palette.bad) }
  match app.message() {
    :refusal(refusal) => (refusal.message, palette.bad)
    :hints => (hints(app.attempt), Style {})
    :win => (victory(app), palette.good)
    :dusk => ("Dusk, and there are sheep still out. Rewind, and shift a whistle.", palette.bad)
    :brief => (app.attempt.level().brief, Style {})
  }
}

fn question(trouble: Trouble, width: Int) -> Text {
  news = "Couldn't save the game: {trouble.message()}."
  separator = if news.char_count() <= width { "\n" } else { " " }
  "{news}{separator}Press q to quit anyway, or any other key to play on."
}

fn hints(attempt: Attempt) -> Text {
  known = attempt.hints_had().map(hint => "{hint.command.title} at beat {hint.beat}")
  ending = if attempt.has_had_every_hint() {
    ". (h to hide, t to take)"
  } else {
    "… (h for more, t to take)"
  }

  "The old shepherd whistles {known.join(", then ")}{ending}"
}

fn victory(app: App) -> Text {
  hers = score_of(app.attempt.timeline)
  verdict = match win.verdict(hers, app.attempt.shepherds_score()) {
    :he_needs_more(whistles) => "Even the old shepherd needs {whistles}!"
    :he_needs_fewer(whistles) => "The old shepherd does it with {whistles}."
    :he_is_sooner(beat) => "The old shepherd does it by beat {beat}."
    :he_is_no_better => "The old shepherd does no better."
  }

  onward = if app.hills_won().all(is_won => is_won) {
    "That's every hill gathered. That'll do!"
  } else {
    "Press n for the next hill."
  }

  (heard, _) = hers
  "Every pair is in, with {heard.with_noun("whistle", "whistles")}. {verdict}\n{onward}"
}
