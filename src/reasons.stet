// Puts a sheep's reasons into words. It only reads what the sheep recorded as it moved.
import ./plan { Beat }
import ./scene { Scene, SheepId }
import ./sheep { Reason, Sheep }

// What a sheep is doing at this beat, which may be standing still.
pub table doing(reason: Reason, has_moved: Bool) -> Str {
  :returning | true  => "running back to her lamb"
  :returning | false => "cut off from her lamb"
  :settling  | true  => "settling in the pen"
  :settling  | false => "in the pen"
  :fleeing   | true  => "fleeing the dog"
  :fleeing   | false => "cornered by the dog"
  :following | true  => "following its mother"
  :following | false => "blocked from its mother"
  :resting   | _     => "catching its breath"
  :grazing   | _     => "grazing"
}

// The reason for the last move that a sheep made, at `now` or before.
pub fn last_move(scenes: [Scene], now: Beat, id: SheepId) -> Text {
  beat = scenes[..=now].find_last_where(earlier => earlier.sheep(id).has_moved())
    else return "{id.title()} hasn't moved yet."
  "{id.title()}, at beat {beat}, {explain(scenes[beat].sheep(id))}"
}

fn explain(moved: Sheep) -> Text {
  way = moved.came_from.direction_to(moved.at)?.word else panic("the sheep didn't move")
  match moved.reason {
    :returning => "ran {way}, back to her lamb {moved.gap} steps away."
      + if moved.was_frightened { " The dog was close, but her lamb comes first." } else { "" }
    :settling => "went {way}, to the back of the pen."
    :fleeing => "fled {way}, because the dog was close."
    :following => "went {way}, after its mother {moved.gap} steps away."
    :resting | :grazing => panic("a sheep that's {moved.reason} doesn't move")
  }
}
