// A plan together with the gather that it produces, so that any beat can be shown at once.
import ./hill { Hill }
import ./plan { Beat, Plan, dusk }
import ./scene { Scene }

// The hill is frozen because its table of walks is large, and the game's state is often copied.
pub type Timeline {
  pub readonly hill: Frozen<Hill>,
  pub readonly plan: Plan,
  pub readonly scenes: List<Scene>,
}
  // The scenes are never stale: each follows from the one before it and the whistle between them.
  claim @scenes.size == dusk + 1
  claim every beat in 0..dusk {
    @scenes[beat + 1] == @scenes[beat].next(@hill, @plan.whistles[beat])
  }
  // Whatever is whistled, no pair is lost, and a gather that starts in order stays so.
  claim every later in @scenes { later.pairs.size == @scenes[0].pairs.size }
  claim if @scenes[0].is_orderly(@hill) {
    every later in @scenes { later.is_orderly(@hill) }
  }
  // Once the gate is shut, it stays shut.
  claim every won, scene in @scenes {
    if scene.is_won(@hill) {
      every later in won..@scenes.size { @scenes[later] == scene }
    }
  }

pub fn Timeline.new(take hill: Frozen<Hill>, start: Scene, plan: Plan) -> Timeline {
  claim result.scenes[0] == start and result.plan == plan and identical(result.hill, hill)

  var scenes: List<Scene> = [start]
  for beat in 0..dusk { scenes.push(scenes[beat].next(hill, plan.whistles[beat])) }
  Timeline { hill, plan, scenes }
}

// The same hill and the same start, with other whistles.
pub fn Timeline.with_plan(self, plan: Plan) -> Timeline { Timeline.new(@hill, @scenes[0], plan) }

// Whether two gathers have the same ground, starting places and allowance.
pub spec fn Timeline.is_same_hill(self, other: Timeline) -> Bool {
  identical(@hill, other.hill)
    and @scenes[0] == other.scenes[0]
    and @plan.allowance == other.plan.allowance
}

pub fn Timeline.is_won_at(self, beat: Beat) -> Bool { @scenes[beat].is_won(@hill) }

// A gather ends when it's won, or else at dusk.
pub fn Timeline.last_beat(self) -> Beat {
  claim result == dusk or @is_won_at(result)
  claim every earlier in 0..result { not @is_won_at(earlier) }

  @scenes.find_where(scene => scene.is_won(@hill)) else dusk
}

// How far the playhead can go. That's past a win if a whistle is left there, so it can be edited.
pub fn Timeline.farthest_beat(self) -> Beat {
  claim result == @last_beat() or (result > @last_beat() and @plan.whistles[result] is not none)
  claim every later in result + 1..=dusk { @plan.whistles[later] is none }

  max(@last_beat(), @plan.last_whistle())
}

// Whether the dog did as he was told, or else why he stood still.
pub type DogWork = obeying | in_the_middle | blocked

// What he did in the beat that led up to this one. No beat is played after a win.
pub fn Timeline.dog_work(self, beat: Beat) -> DogWork {
  proved require beat <= @last_beat()

  spec dog = @scenes[beat].dog
  claim (result is :obeying)
    == (beat == 0 or dog.command is :lie_down or dog.at != @scenes[beat - 1].dog.at)
  claim if result is not :obeying {
    not @is_won_at(beat - 1)
      and if @scenes[beat - 1].center(@hill) is some(middle) {
        (result is :in_the_middle) == (dog.command is :walk_up and dog.at == middle)
      }
  }

  // He's never excused when he could have obeyed.
  claim if result is not :obeying
      and @scenes[beat - 1].next(@hill, @plan.whistles[beat - 1]) returns _
      and @scenes[beat - 1].center(@hill) is some(middle) {
    dog.has_no_step(@hill, middle, @scenes[beat - 1].sheep_cells())
  }

  if beat == 0 { return :obeying }
  (before, now) = (@scenes[beat - 1], @scenes[beat].dog)
  if now.command is :lie_down or now.at != before.dog.at { return :obeying }
  if now.command is :walk_up and before.center(@hill) == now.at { :in_the_middle } else { :blocked }
}

// Two gathers on one hill are the same up to the first beat at which their whistles differ. So the
// same whistles give the same gather, and changing a whistle can't change the past.
pub proof fn same_whistles_same_gather(a: Timeline, b: Timeline, beat: Beat) {
  require identical(a.hill, b.hill) and a.scenes[0] == b.scenes[0]
  require every earlier in 0..beat { a.plan.whistles[earlier] == b.plan.whistles[earlier] }

  claim a.scenes[beat] == b.scenes[beat]

  if beat > 0 { same_whistles_same_gather(a, b, beat - 1) }
}

// The same, for the whole of two gathers.
pub proof fn same_plan_same_gather(a: Timeline, b: Timeline) {
  require a.is_same_hill(b) and a.plan == b.plan

  claim a.scenes == b.scenes and a.last_beat() == b.last_beat()

  prove every beat in 0..=dusk { a.scenes[beat] == b.scenes[beat] }
}
