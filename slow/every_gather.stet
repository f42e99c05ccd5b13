// Plays every gather that each hill's whistles allow, and checks that a ewe who turns back soon
// gets to her lamb. Random whistles almost never find the crowds that hold her up.
//
// Run it with `stet run slow/every_gather.stet` after changing a map or a rule. It takes minutes.
import /src/dog { Command, Dog }
import /src/hill { Hill }
import /src/levels { Level }
import /src/plan { Whistle, dusk }
import /src/scene { Scene }

const max_beats_running = 8

// `running` has, for each ewe, the beats that she has moved in since she last turned back.
data Gather { scene: Scene, running: [u8; 3] = [0; 3], beat: Int = 0 }

// All that the rest of a gather depends on, packed small because there are millions.
data Position { dog: u16, command: Command, pairs: [(u16, u16, u8, Bool); 3], running: [u8; 3] }

fn Gather.position(self) -> Position {
  var pairs: [(u16, u16, u8, Bool); 3] = [(0, 0, 0, false); 3]
  for index, pair in @scene.pairs {
    pairs[index] = (
      u16(pair.ewe.at.index()),
      u16(pair.lamb.at.index()),
      u8(pair.rest),
      pair.ewe.reason is :returning,
    )
  }

  Position {
    dog: u16(@scene.dog.at.index()),
    command: @scene.dog.command,
    pairs,
    running: @running,
  }
}

fn Gather.next(self, hill: Hill, command: Command) -> Gather {
  scene = @scene.next(hill, command)
  var running = @running
  for index, pair in scene.pairs {
    // It's proved that she stands still only if she can get no nearer.
    if pair.ewe.reason != :returning {
      running[index] = 0
    } else if pair.ewe.has_moved() {
      running[index] += 1
    }
  }

  Gather { scene, running, beat: @beat + 1 }
}

type Search {
  whistles: List<Whistle> = [],
  // For each count of whistles up to five, the first beat at which that many reached a position.
  earliest: Map<Position, [u8; 6]> = Map(),
}

fn Search.visit(edit self, gather: Gather, level: Level, hill: Hill) {
  if gather.running.any(beats => beats > max_beats_running) {
    panic("{level.name}: a ewe is still running back at beat {gather.beat} of {@whistles}")
  }

  if gather.beat == dusk or gather.scene.is_won(hill) or not @record(gather) { return }
  @visit(gather.next(hill, gather.scene.dog.command), level, hill)
  if @whistles.size == level.allowance { return }
  for command in Command.all.filter(command => command != gather.scene.dog.command) {
    @whistles.push(Whistle(gather.beat, command))
    @visit(gather.next(hill, command), level, hill)
    _ = @whistles.pop()
  }
}

// Returns false if the search has been in this position as early, with as many whistles to spare.
fn Search.record(edit self, gather: Gather) -> Bool {
  edit beats = @earliest.get_or_insert(gather.position(), [dusk; 6])
  if beats[@whistles.size] <= gather.beat { return false }
  for edit beat in beats[@whistles.size..] { beat = min(beat, u8(gather.beat)) }
  true
}

fn main() {
  for level in levels.all {
    timeline = level.open()
    var search = Search {}
    search.visit(Gather { scene: timeline.scenes[0] }, level, timeline.hill)
    Console.print("{level.name}: {search.earliest.size.with_commas()} positions")
  }
}
