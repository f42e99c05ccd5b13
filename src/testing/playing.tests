// Helpers for the tests that play whole gathers.
import random
import ../dog { Command }
import ../levels { Level }
import ../plan { Whistle }
import ../timeline { Timeline }

// Fails if there are more whistles than the level allows.
pub fn play(level: Level, whistles: [Whistle]) -> Timeline {
  timeline = level.open()
  var whistled = copy timeline.plan
  for whistle in whistles { whistled.place(whistle.beat, whistle.command) }
  timeline.with_plan(whistled)
}

// As many as the level allows, and early enough to move the sheep before dusk.
pub fn random_whistles(level: Level, edit rng: random.Rng) -> List<Whistle> {
  List.filled_by(
    level.allowance,
    _ => Whistle(rng.below(30), Command.all[rng.below(Command.all.size)]),
  )
}
