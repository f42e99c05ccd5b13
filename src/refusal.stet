// Why an action did nothing, in the words that the player is told.
pub table Refusal | message: Str {
  none_left       | "No whistles left. Shift one, or remove one."
  after_dusk      | "It's too dark to whistle at dusk. Rewind first."
  before_start    | "That whistle is already at the start."
  past_end        | "That whistle is already at the last beat before dusk."
  already_won     | "The gate is shut. Rewind to change a whistle."
  nothing_to_undo | "There's nothing to undo."
  no_whistle      | "There's no whistle here or earlier."
  beat_taken      | "Another whistle is in the way."
  not_won_yet     | "You haven't won this hill yet."
  no_hint_yet     | "You haven't had a hint on this hill yet."
  too_few_left    | "There aren't enough whistles left for the hints. Remove some of your own."
}
