// The whistles that the player has placed, and the ways that she can change them.
import ./dog { Command }
import ./refusal { Refusal }

// A gather runs from beat 0 until dusk. A whistle at one beat is obeyed on the way to the next, so
// there's none at dusk itself.
pub const dusk = 60
pub type Beat = Int where 0 <= it <= dusk

pub data Whistle { beat: Beat, command: Command }

pub fn Whistle.new(beat: Beat, command: Command) -> Whistle { Whistle { beat, command } }

// `whistles` has a slot for each beat.
pub type Plan { pub readonly allowance: Size, pub readonly whistles: List<Command?> }
  claim @whistles.size == dusk + 1 and @whistles[dusk] is none
  claim @whistles.count(whistle => whistle is not none) <= @allowance

pub fn Plan.new(allowance: Size) -> Plan {
  claim result.allowance == allowance and every whistle in result.whistles { whistle is none }

  Plan { allowance, whistles: List.filled(dusk + 1, none) }
}

// The plan whose `listed` is this list. It's none if there's no such plan.
pub fn Plan.of(allowance: Size, listed: [Whistle]) -> Plan? {
  claim if result is some(made) { made.allowance == allowance and made.listed() == listed }
  claim every kept: Plan {
    if kept.allowance == allowance and kept.listed() == listed { result == kept }
  }

  whistles = List.filled_by(dusk + 1, beat => {
    listed.first_where(whistle => whistle.beat == beat)?.command
  })

  // Only one set of slots has this list.
  prove every kept: Plan {
    if kept.listed() == listed {
      every beat in 0..=dusk { whistles[beat] == kept.whistles[beat] }
    }
  }

  if whistles[dusk] is not none { return none }
  if whistles.count(whistle => whistle is not none) > allowance { return none }
  made = Plan { allowance, whistles }
  if made.listed() == listed { made } else { none }
}

// The whistles, in order of their beats.
pub fn Plan.listed(self) -> List<Whistle> {
  claim if @whistles.all(slot => slot is none) { result.is_empty() }
  claim every whistle in result { @whistles[whistle.beat] == whistle.command }
  claim every beat, slot in @whistles {
    if slot is some(command) { result.has(Whistle { beat, command }) }
  }

  var listed = List<Whistle>()
  for beat, slot in @whistles {
    if slot is some(command) { listed.push(Whistle { beat, command }) }
  }

  listed
}

pub fn Plan.used(self) -> Int {
  // The claims on refusing a whistle rely on this count.
  claim result == @whistles.size - @whistles.count(whistle => whistle is none)

  @whistles.count(whistle => whistle is not none)
}

// The beat of the last whistle at or before this one, which is the one that the dog is obeying.
pub fn Plan.in_force(self, beat: Beat) -> Beat? {
  claim if result is some(given) { given <= beat and @whistles[given] is not none }
  claim every later in (result else -1) + 1..=beat { @whistles[later] is none }

  @whistles[..=beat].find_last_where(whistle => whistle is not none)
}

// The beat of the last whistle, or 0 if there's none.
pub fn Plan.last_whistle(self) -> Beat {
  claim result == 0 or @whistles[result] is not none
  claim every later in result + 1..=dusk { @whistles[later] is none }

  @in_force(dusk) else 0
}

// Whether each whistle that's later than this beat is one of these.
pub fn Plan.has_only_after(self, beat: Beat, allowed: [Whistle]) -> Bool {
  claim result == every later in beat + 1..=dusk {
    if @whistles[later] is some(command) { allowed.has(Whistle { beat: later, command }) }
  }

  @listed().all(whistle => whistle.beat <= beat or allowed.has(whistle))
}

// The same plan, without the whistles at this beat and later.
pub fn Plan.before(self, end: Beat) -> Plan {
  claim result.allowance == @allowance
  claim every beat in 0..=dusk {
    result.whistles[beat] == if beat < end { @whistles[beat] } else { none }
  }

  var kept = copy self
  for beat in end..dusk + 1 { kept.remove(beat) }
  kept
}

// Puts a whistle at this beat, in place of any that's there.
pub fn Plan.place(edit self, beat: Beat, command: Command) {
  claim fails == (beat == dusk or (old @whistles[beat] is none and old @used() == @allowance))
  claim every other in 0..=dusk {
    @whistles[other] == if succeeds and other == beat { command } else { (old @whistles)[other] }
  }

  if beat == dusk { fail Refusal.after_dusk }
  if @whistles[beat] is none and @used() == @allowance { fail Refusal.none_left }
  @whistles[beat] = command
}

pub fn Plan.remove(edit self, beat: Beat) {
  claim every other in 0..=dusk {
    @whistles[other] == if other == beat { none } else { (old @whistles)[other] }
  }

  @whistles[beat] = none
}

// Moves the whistle at `from` to a beat that has none.
pub fn Plan.shift(edit self, from: Beat, to: Int) {
  claim succeeds
    == (0 <= to < dusk and old @whistles[from] is not none and (old @whistles)[to] is none)
  claim if fails { @whistles == old @whistles }
  claim if succeeds {
    @whistles[to] == old @whistles[from] and @whistles[from] is none
  }

  claim every other in 0..=dusk {
    if other != from and other != to { @whistles[other] == (old @whistles)[other] }
  }

  if @whistles[from] is none { fail Refusal.no_whistle }
  if to < 0 { fail Refusal.before_start }
  if to >= dusk { fail Refusal.past_end }
  if @whistles[to] is not none { fail Refusal.beat_taken }
  @whistles.swap(from, to)
}
