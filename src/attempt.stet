// One level in play: its timeline, the playhead, and what the player can do to them.
import ./dog { Command }
import ./levels { Level, LevelIndex }
import ./plan { Beat, Plan, Whistle, dusk }
import ./save { Flaw, SavedHill }
import ./scene { Scene, SheepId }
import ./timeline { Timeline, same_plan_same_gather }
import ./win { Score, Win, score_of }
import ./refusal { Refusal }

// One step to undo: the plan and the playhead before a change.
data Change {
  plan: Plan,
  playhead: Beat,
  // The most of the timeline that a clear has hidden while this was the last change.
  cleared_to: Beat = 0,
}

pub type Attempt {
  pub readonly level_index: LevelIndex,
  pub readonly timeline: Timeline,
  pub readonly playhead: Beat = 0,
  // The farthest that the playhead has been since a clear. The timeline gives away nothing later.
  pub readonly seen: Beat = 0,
  pub readonly chosen_sheep: SheepId = SheepId {},
  // The best of the wins that the player has stepped to, with these whistles or others.
  pub readonly best: Win? = none,
  // How many of the old shepherd's whistles the player has asked to see.
  pub readonly hints: Size = 0,
  // Whether she has asked for hints, and hasn't put them away. Another message may cover them.
  pub readonly has_hints_up: Bool = false,
  // Oldest first.
  history: List<Change> = [],
}
  // No edit changes the level, its hill, the animals' starting places or how many whistles are
  // allowed.
  claim every method {
    @level_index == old @level_index
      and identical(@timeline.hill, old @timeline.hill)
      and @timeline.scenes[0] == old @timeline.scenes[0]
      and @timeline.plan.allowance == old @timeline.plan.allowance
  }
  // Stepping, rewinding and asking questions never change a whistle.
  claim every method except [
    whistle,
    remove_whistle,
    shift_whistle,
    clear,
    undo,
    recall_best,
    take_hints,
    adopt,
  ] { @timeline.plan == old @timeline.plan }
  // Each change to the whistles is one step to undo, and nothing else is.
  claim every method except [undo] {
    @undo_steps()
      == if @timeline.plan == old @timeline.plan {
        (old self).undo_steps()
      } else {
        (old self).undo_steps() + [(old @timeline.plan, old @playhead)]
      }
  }
  // Only a clear hides any of the timeline.
  claim every method except [clear] { @seen >= old @seen }
  // Hints stay as they are while she steps, edits, clears or undoes.
  claim every method except [show_hints, add_hint_or_hide] {
    @hints == old @hints and @has_hints_up == old @has_hints_up
  }
  // Nothing that she does makes a save that would be refused.
  claim every method {
    if (old self).is_sound() { @is_sound() }
  }
  // The best was won on this hill.
  claim if @best is some(best) { best.gather.is_same_hill(@timeline) }
  // The best, and so the star, is never lost. It gives way only to a better win, at the playhead.
  claim every method {
    identical(@best, old @best)
      or (@is_won()
        and @best is some(best)
        and best.beat == @timeline.last_beat()
        and best.gather.plan == @timeline.plan.before(best.beat)
        and if old @best is some(earlier) { best.score() < earlier.score() })
  }
  claim every change in @history { change.plan.allowance == @timeline.plan.allowance }

spec fn Attempt.undo_steps(self) -> [(Plan, Beat)] {
  @history.map(change => (change.plan, change.playhead))
}

// What play on this level always leaves true. `restore` refuses a save only if it's false.
pub spec fn Attempt.is_on(self, level_index: Int) -> Bool {
  @level_index == level_index
    and @level().is_played_in(@timeline)
    and @level().allows_hints(@hints, @has_hints_up)
    and @is_sound()
}

spec fn Attempt.is_sound(self) -> Bool { @is_settled() and @has_seen_her_whistles() }

// The playhead is where it may be, and a win there has been counted.
spec fn Attempt.is_settled(self) -> Bool {
  @playhead <= @timeline.farthest_beat()
    and @playhead <= @seen
    and if @is_won() { @best is some(best) and best.score() <= score_of(@timeline) }
}

// The gap bars reach each whistle that isn't a hint, and they will again after any number of undos.
spec fn Attempt.has_seen_her_whistles(self) -> Bool {
  @has_only_hints_after(@timeline.plan, @seen) and every at, change in @history {
    @has_only_hints_after(change.plan, @seen) or any later in at..@history.size {
      @has_only_hints_after(change.plan, @history[later].cleared_to)
    }
  }
}

spec fn Attempt.has_only_hints_after(self, whistles: Plan, beat: Int) -> Bool {
  every later, slot in whistles.whistles {
    if later > beat and slot is some(command) { @has_had_hint(later, command) }
  }
}

spec fn Attempt.has_had_hint(self, beat: Int, command: Command) -> Bool {
  any at, hint in @level().solution {
    at < @hints and hint.beat == beat and hint.command == command
  }
}

pub fn Attempt.new(level_index: LevelIndex) -> Attempt {
  claim result.is_on(level_index) and not result.has_been_won()
  claim result.saved() == SavedHill.untouched()

  timeline = levels.all[level_index].open()
  if timeline.is_won_at(0) { panic("a hill starts with every sheep in the pen") }
  Attempt { level_index, timeline }
}

pub fn Attempt.saved(self) -> SavedHill {
  SavedHill {
    whistles: @timeline.plan.listed(),
    playhead: @playhead,
    seen: @seen,
    hints: @hints,
    has_hints_up: @has_hints_up,
    best: @best.map(best => best.saved()),
  }
}

// Fails if play couldn't have left the level like this.
pub fn Attempt.restore(saved: SavedHill, level_index: LevelIndex) -> Attempt {
  claim if succeeds { result.saved() == saved and result.is_on(level_index) }

  claim if succeeds {
    result.history.is_empty() and result.chosen_sheep == SheepId {}
  }

  claim every left: Attempt {
    if left.is_on(level_index) and left.saved() == saved { succeeds }
  }

  level = levels.all[level_index]
  whistles = Plan.of(level.allowance, saved.whistles) else fail Flaw.whistles
  timeline = level.open().with_plan(whistles)
  prove every left: Attempt {
    if left.is_on(level_index) and left.saved() == saved {
      left.timeline.plan == whistles
        and left.timeline.scenes == timeline.scenes
        and left.timeline.last_beat() == timeline.last_beat()
    }
  } by {
    same_plan_same_gather(left.timeline, timeline)
  }

  if saved.playhead > timeline.farthest_beat() { fail Flaw.playhead }
  if saved.seen < saved.playhead { fail Flaw.playhead }
  if not level.allows_hints(saved.hints, saved.has_hints_up) { fail Flaw.hints }

  // Only taking a hint puts a whistle beyond the gap bars.
  if not whistles.has_only_after(saved.seen, level.solution[..saved.hints]) { fail Flaw.playhead }

  best: Win? = if saved.best is some(won) { Win.restore(won, timeline) } else { none }
  if timeline.is_won_at(saved.playhead) and is_new_best(timeline, best) { fail Flaw.missed_best }

  Attempt {
    level_index,
    timeline,
    playhead: saved.playhead,
    seen: saved.seen,
    best,
    hints: saved.hints,
    has_hints_up: saved.has_hints_up,
  }
}

// A save leaves out nothing that she's promised back.
pub proof fn same_save_same_hill(a: Attempt, b: Attempt) {
  require a.timeline.is_same_hill(b.timeline) and a.saved() == b.saved()

  claim a.timeline.plan == b.timeline.plan and a.playhead == b.playhead and a.seen == b.seen
  claim a.hints == b.hints and a.has_hints_up == b.has_hints_up
  claim a.has_been_won() == b.has_been_won()
  claim if a.best is some(first) and b.best is some(second) {
    first.gather.plan == second.gather.plan and first.beat == second.beat
  }

  prove Plan.of(a.timeline.plan.allowance, a.saved().whistles) == a.timeline.plan
  prove if a.best is some(first) {
    Plan.of(a.timeline.plan.allowance, first.saved().whistles) == first.gather.plan
  }
}

// A tie keeps the older win.
fn is_new_best(won: Timeline, best: Win?) -> Bool {
  if best is some(known) { score_of(won) < known.score() } else { true }
}

pub fn Attempt.level(self) -> read Level { levels.all[@level_index] }

pub fn Attempt.scene(self) -> read Scene { @timeline.scenes[@playhead] }

pub fn Attempt.is_won(self) -> Bool {
  claim result == every pair in @timeline.scenes[@playhead].pairs {
    @timeline.hill.at(pair.ewe.at) is :pen and @timeline.hill.at(pair.lamb.at) is :pen
  }

  @timeline.is_won_at(@playhead)
}

// This is what earns the hill its star.
pub fn Attempt.has_been_won(self) -> Bool { @best is not none }

pub fn Attempt.is_over(self) -> Bool {
  claim result == (@is_won() or @playhead == dusk)

  @playhead >= @timeline.last_beat()
}

// How much of the gather has happened. Nothing does after a win, though the playhead may go on.
pub fn Attempt.beats_played(self) -> Beat { min(@playhead, @timeline.last_beat()) }

// Moves the playhead, which stops at either end of the timeline.
pub fn Attempt.go_to(edit self, beat: Int) {
  claim @playhead == min(max(beat, 0), @timeline.farthest_beat())
  claim @is_settled()

  @playhead = beat.clamp(0, @timeline.farthest_beat())
  @seen = max(@seen, @playhead)
  if @is_won() and is_new_best(@timeline, @best) { @best = Win.of(@timeline) }
}

pub fn Attempt.go_to_previous_whistle(edit self) {
  if @playhead > 0 { @go_to(@timeline.plan.in_force(@playhead - 1) else 0) }
}

pub fn Attempt.go_to_next_whistle(edit self) {
  // No whistle is out of her reach, and none is skipped.
  claim every beat in old @playhead + 1..=dusk {
    if @timeline.plan.whistles[beat] is not none {
      old @playhead < @playhead <= beat and @timeline.plan.whistles[@playhead] is not none
    }
  }

  later = @timeline.plan.whistles[@playhead + 1..]
  if later.find_where(whistle => whistle is not none) is some(wait) { @go_to(@playhead + 1 + wait) }
}

pub fn Attempt.choose_next_sheep(edit self) {
  ids = @scene().sheep_ids()
  at = ids.find(@chosen_sheep) else panic("the chosen sheep is on the hill")
  @chosen_sheep = ids[(at + 1) % ids.size]
}

// This plays his gather, so it can't be out of date.
pub fn Attempt.shepherds_score(self) -> Score {
  whistles =
    Plan.of(@timeline.plan.allowance, @level().solution) else panic("his whistles aren't allowed")
  score_of(@timeline.with_plan(whistles))
}

pub fn Attempt.hints_had(self) -> [Whistle] { @level().solution[..@hints] }

pub fn Attempt.has_had_every_hint(self) -> Bool { @hints >= @level().solution.size }

pub fn Attempt.show_hints(edit self) {
  @hints = max(@hints, 1)
  @has_hints_up = true
}

pub fn Attempt.add_hint_or_hide(edit self) {
  if @has_had_every_hint() { @has_hints_up = false } else { @hints += 1 }
}

pub fn Attempt.whistle(edit self, command: Command) {
  spec before = old @timeline.plan
  spec is_spent = before.used() == before.allowance and before.whistles[old @playhead] is none
  claim fails == (old @is_won() or old @playhead == dusk or is_spent)
  claim every beat in 0..=dusk {
    @timeline.plan.whistles[beat]
      == if succeeds and beat == old @playhead { command } else { before.whistles[beat] }
  }

  if @is_won() { fail Refusal.already_won }
  var changed = copy @timeline.plan
  changed.place(@playhead, command)
  @adopt(changed, @playhead)
}

// The whistle that a shift or a removal applies to.
pub fn Attempt.chosen_whistle(self) -> Beat? { @timeline.plan.in_force(@playhead) }

pub fn Attempt.remove_whistle(edit self) {
  spec before = old @timeline.plan
  spec chosen = before.in_force(old @playhead)
  claim fails == (chosen is none)
  claim every beat in 0..=dusk {
    @timeline.plan.whistles[beat] == if chosen == beat { none } else { before.whistles[beat] }
  }

  var changed = copy @timeline.plan
  changed.remove(@chosen_whistle() else fail Refusal.no_whistle)
  @adopt(changed, @playhead)
}

pub table Shift | beats: Int {
  earlier       | -1
  later         | 1
}

// A playhead that's on the whistle goes with it. One that's past it stays, to show what changed.
pub fn Attempt.shift_whistle(edit self, shift: Shift) {
  spec before = old @timeline.plan
  claim match before.in_force(old @playhead) {
    some(chosen) => {
      target = if shift is :earlier { chosen - 1 } else { chosen + 1 }
      succeeds == (0 <= target < dusk and before.whistles[target] is none)
        and (fails
          or @timeline.plan.whistles == before.whistles
            .with_item_at(chosen, none)
            .with_item_at(target, before.whistles[chosen]))
    }
    none => fails
  }

  claim if fails { identical(self, old self) }

  // It's still the chosen whistle, so her next shift can't take another.
  claim if succeeds and before.in_force(old @playhead) is some(chosen) {
    @chosen_whistle() == chosen + shift.beats
  }

  from = @chosen_whistle() else fail Refusal.no_whistle
  to = from + shift.beats
  var changed = copy @timeline.plan
  changed.shift(from, to)
  @adopt(changed, if @playhead == from { to } else { @playhead })
}

pub fn Attempt.clear(edit self) {
  claim @playhead == 0 and every whistle in @timeline.plan.whistles { whistle is none }
  claim if @history.last() is some(change) { change.cleared_to >= old @seen }

  @adopt(Plan.new(@timeline.plan.allowance), 0)

  // A clear that finds no whistles isn't a step of its own, so it's undone with the one before.
  if edit @history.last() is some(change) { change.cleared_to = max(change.cleared_to, @seen) }
  @seen = 0
}

pub fn Attempt.undo(edit self) {
  claim fails == (old @history).is_empty()
  claim if (old @history).last() is some(change) {
    @timeline.plan == change.plan
      and @history + [change] == old @history
      and @seen == max(max(old @seen, change.cleared_to), @playhead)
  } else {
    identical(self, old self)
  }

  undone = @history.pop() else fail Refusal.nothing_to_undo
  @timeline = @timeline.with_plan(undone.plan)
  @seen = max(@seen, undone.cleared_to)
  @go_to(undone.playhead)
}

pub fn Attempt.recall_best(edit self) {
  claim fails == (old @best is none)
  claim identical(@best, old @best)
  claim if @best is some(best) {
    @timeline.plan == best.gather.plan and @playhead == best.beat and @is_won()
  } else {
    identical(self, old self)
  }

  best = copy @best else fail Refusal.not_won_yet
  @adopt(best.gather.plan, best.beat)
  proof same_plan_same_gather(best.gather, @timeline)
}

// Takes all of the hints that she's had, or none if they don't fit beside her own whistles.
pub fn Attempt.take_hints(edit self) {
  spec before = old @timeline.plan
  spec had = old @hints_had()
  spec needed = had.count(hint => before.whistles[hint.beat] is none)
  claim fails == (@hints == 0 or before.used() + needed > before.allowance)
  claim if fails { identical(self, old self) }
  claim if succeeds {
    every hint in had { @timeline.plan.whistles[hint.beat] == hint.command }
  }

  claim every beat in 0..=dusk {
    if not had.any(hint => hint.beat == beat) {
      @timeline.plan.whistles[beat] == before.whistles[beat]
    }
  }

  claim if succeeds { @playhead == min(old @playhead, @timeline.farthest_beat()) }
  claim if old @playhead <= old @seen { @seen == old @seen }

  if @hints == 0 { fail Refusal.no_hint_yet }
  var changed = copy @timeline.plan
  for at, next in @hints_had() {
    invariant changed.allowance == before.allowance
    invariant changed.used()
      == before.used() + had[..at].count(hint => before.whistles[hint.beat] is none)
    invariant every done in 0..at { changed.whistles[had[done].beat] == had[done].command }
    invariant every other in 0..=dusk {
      changed.whistles[other] == before.whistles[other]
        or any done in 0..at { had[done].beat == other }
    }

    prove changed.whistles[next.beat] == before.whistles[next.beat]
    prove had[..at + 1].count(hint => before.whistles[hint.beat] is none) <= needed
    changed.place(next.beat, next.command) catch :none_left { fail Refusal.too_few_left }
  }

  @adopt(changed, @playhead)
}

// The playhead moves only once, to where the player will see it, since any stop on a win earns a
// star.
fn Attempt.adopt(edit self, changed: Plan, playhead: Int) {
  proved require changed.allowance == @timeline.plan.allowance
  proved require every later, slot in changed.whistles {
    if later > max(playhead, 0) and slot is some(command) {
      slot == @timeline.plan.whistles[later] or @has_had_hint(later, command)
    }
  }

  claim @timeline.plan == changed and @playhead == min(max(playhead, 0), @timeline.farthest_beat())
  claim @seen == max(old @seen, @playhead)

  if changed != @timeline.plan {
    @history.push(Change { plan: @timeline.plan, playhead: @playhead })
    @timeline = @timeline.with_plan(changed)
  }

  @go_to(playhead)  // The gather may end sooner now.
}
