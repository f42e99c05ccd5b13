// A gather that was won, as a hill remembers it.
import ./plan { Beat, Plan, dusk }
import ./save { Flaw, SavedWin }
import ./timeline { Timeline, same_plan_same_gather, same_whistles_same_gather }

// The whistles that were heard, and then the beat of the win. The lesser of two is the better.
pub type Score = (Int, Int)

// The gather is frozen because the game's state is often copied.
pub type Win { pub readonly gather: Frozen<Timeline>, pub readonly beat: Beat }
  // It's won at that beat and no sooner, and every one of its whistles is heard.
  claim @gather.is_won_at(@beat) and every earlier in 0..@beat { not @gather.is_won_at(earlier) }
  claim every later in @beat..=dusk { @gather.plan.whistles[later] is none }

// Leaves out any whistle that's left after the win.
pub fn Win.of(won: Timeline) -> Win {
  proved require won.is_won_at(won.last_beat())

  claim result.gather.is_same_hill(won)
  claim result.beat == won.last_beat() and result.gather.plan == won.plan.before(result.beat)
  claim result.score() == score_of(won)

  beat = won.last_beat()
  gather = won.with_plan(won.plan.before(beat))
  prove every earlier in 0..=beat { gather.scenes[earlier] == won.scenes[earlier] } by {
    same_whistles_same_gather(gather, won, earlier)
  }

  Win { gather: Frozen.of(gather), beat }
}

pub fn Win.saved(self) -> SavedWin { SavedWin { whistles: @gather.plan.listed(), beat: @beat } }

// Plays the saved whistles on the hill of `timeline`, rather than take the save's word for the win.
pub fn Win.restore(saved: SavedWin, timeline: Timeline) -> Win {
  claim if succeeds {
    result.saved() == saved and result.gather.is_same_hill(timeline)
  }

  claim every kept: Win {
    if kept.saved() == saved and kept.gather.is_same_hill(timeline) {
      succeeds and result.score() == kept.score()
    }
  }

  whistles = Plan.of(timeline.plan.allowance, saved.whistles) else fail Flaw.whistles
  gather = timeline.with_plan(whistles)
  prove every kept: Win {
    if kept.saved() == saved and kept.gather.is_same_hill(timeline) {
      kept.gather.plan == whistles and kept.gather.scenes == gather.scenes
    }
  } by {
    same_plan_same_gather(kept.gather, gather)
  }

  if not gather.is_won_at(saved.beat) or gather.last_beat() != saved.beat { fail Flaw.false_best }
  if whistles.before(saved.beat) != whistles { fail Flaw.false_best }
  Win { gather: Frozen.of(gather), beat: saved.beat }
}

pub fn Win.whistles_heard(self) -> Int { @gather.plan.used() }

pub fn Win.score(self) -> Score { (@whistles_heard(), @beat) }

// The score of a gather that ends in a win.
pub fn score_of(won: Timeline) -> Score {
  beat = won.last_beat()
  (won.plan.before(beat).used(), beat)
}

// How the old shepherd's win compares with hers. The numbers are his.
pub type Verdict =
  | he_needs_more(whistles: Int)
  | he_needs_fewer(whistles: Int)
  | he_is_sooner(beat: Int)
  | he_is_no_better

pub fn verdict(hers: Score, his: Score) -> Verdict {
  (heard, her_beat) = hers
  (needed, his_beat) = his
  if needed > heard { return :he_needs_more(needed) }
  if needed < heard { return :he_needs_fewer(needed) }
  if his_beat < her_beat { :he_is_sooner(his_beat) } else { :he_is_no_better }
}
