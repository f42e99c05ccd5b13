// The state of the game, and what each action does to it. This module knows nothing about keys or
// the screen.
import json
import ./attempt { Attempt, Shift }
import ./diagnosis
import ./dog { Command }
import ./levels
import ./plan { dusk }
import ./save { Damage, Save, SavedHill }
import ./win { Score }
import ./refusal { Refusal }

pub type Action =
  | step
  | rewind
  | go_to_start
  | go_to_end
  | previous_whistle
  | next_whistle
  | play_or_pause
  | whistle(Command)
  | shift(Shift)
  | remove_whistle
  | clear
  | undo
  | recall_best
  | hint
  | take_hints
  | next_sheep
  | next_level
  | previous_level
  | toggle_help

// What the player is told, under the timeline.
pub type Message = refusal(Refusal) | hints | win | dusk | brief

// What her last key brought up. It lasts until her next, and covers the news of dusk or a win.
type Reply = nothing | refusal(Refusal) | hints

pub type App {
  pub readonly attempt: Attempt,
  // The other levels that have been opened, as the player left them.
  set_aside: Map<Int, Attempt> = Map(),
  pub readonly is_playing: Bool = false,
  pub readonly shows_help: Bool = false,
  reply: Reply = :nothing,
}
  // Moving between hills never mixes them up.
  claim @attempt.is_on(@attempt.level_index)
  claim every index, attempt in @set_aside { attempt.is_on(index) }
  // A hill gets its star only while it's open and won at the playhead, and never loses it.
  claim every method {
    every index in 0..levels.all.size {
      @has_star(index) == (old self).has_star(index)
        or (@has_star(index) and index == @attempt.level_index and @attempt.is_won())
    }
  }
  // No hill's best is lost or gets worse, whichever hill is open.
  claim every method {
    every index in 0..levels.all.size {
      if (old self).best_score(index) is some(earlier) {
        @best_score(index) is some(now) and now <= earlier
      }
    }
  }

spec fn App.has_star(self, index: Int) -> Bool {
  if index == @attempt.level_index {
    @attempt.has_been_won()
  } else {
    @set_aside.get(index) is some(attempt) and attempt.has_been_won()
  }
}

spec fn App.best_score(self, index: Int) -> Score? {
  if index == @attempt.level_index { return @attempt.best.map(best => best.score()) }
  if @set_aside.get(index) is some(attempt) { attempt.best.map(best => best.score()) } else { none }
}

// She's told of a win exactly when she's at one, and of dusk exactly when she's there without one.
spec fn App.tells_outcome(self) -> Bool {
  (@message() is :win) == @attempt.is_won()
    and (@message() is :dusk) == (@attempt.playhead == dusk and not @attempt.is_won())
}

pub fn App.new() -> App {
  claim every index in 0..levels.all.size { not result.has_star(index) }

  App { attempt: Attempt.new(0) }
}

pub fn App.saved(self) -> Save {
  claim result.open_hill == @attempt.level_index + 1 and result.hills.size == levels.all.size
  claim every index, kept in result.hills { kept == @saved_hill(index) }

  hills = List.filled_by(levels.all.size, index => @saved_hill(index))
  Save { open_hill: @attempt.level_index + 1, hills }
}

fn App.saved_hill(self, index: Int) -> SavedHill {
  @attempt_at(index)?.saved() else SavedHill.untouched()
}

// It's none for a level that hasn't been opened.
fn App.attempt_at(self, index: Int) -> read Attempt? {
  if index == @attempt.level_index { @attempt } else { @set_aside.get(index) }
}

// Fails if play couldn't have given this save.
pub fn App.restore(saved: Save) -> App {
  // A game that was played is never taken for damage, and comes back as it was saved.
  claim every left: App {
    if left.saved() == saved { succeeds }
  }

  claim if succeeds { result.saved() == saved }
  claim if succeeds {
    not result.is_playing and not result.shows_help and result.tells_outcome()
  }

  if not save.has_games_hills(saved.hills.size, saved.open_hill) { fail Damage.hills }

  // The hills are restored in order, so that the lowest damaged one is named.
  level_index = saved.open_hill - 1
  var set_aside = Map<Int, Attempt>()
  for index, kept in saved.hills {
    invariant every at, attempt in set_aside {
      at < index and attempt.is_on(at) and attempt.saved() == saved.hills[at]
    }

    invariant every at in 0..index {
      set_aside.has(at) or saved.hills[at] == SavedHill.untouched()
    }

    if kept != SavedHill.untouched() {
      set_aside[index] = Attempt.restore(kept, index) catch flaw {
        fail Damage.in_hill(index + 1, flaw)
      }
    }
  }

  attempt = set_aside.swap_remove(level_index) else Attempt.new(level_index)
  App { attempt, set_aside }
}

// Fails if these bytes aren't a save that play could have given.
pub fn App.load(contents: [u8]) -> App {
  claim every left: App {
    if json.spells(contents, left.saved()) { succeeds and result.saved() == left.saved() }
  }

  App.restore(Save.decode(contents) else fail diagnosis.damage_in(contents))
}

// For each level, whether the player has won it.
pub fn App.hills_won(self) -> List<Bool> {
  claim result.size == levels.all.size
    and every index, is_won in result { is_won == @has_star(index) }

  List.filled_by(
    levels.all.size,
    index => @attempt_at(index) is some(attempt) and attempt.has_been_won(),
  )
}

pub fn App.message(self) -> Message {
  if @reply is :refusal(refusal) { return :refusal(refusal) }
  if @attempt.has_hints_up and (@reply is :hints or not @attempt.is_over()) { return :hints }
  if @attempt.is_won() { return :win }
  if @attempt.is_over() { :dusk } else { :brief }
}

pub fn App.act(edit self, action: Action) {
  // Only a refusal or asking for hints can hide how a gather ended, and no step is refused.
  claim if action is not :hint and @reply is not :refusal(_) { @tells_outcome() }
  claim if action is :step | :go_to_end | :next_whistle { @tells_outcome() }

  // No hint is given away unseen, or while she can't see the ones before it.
  claim if action is :hint and @attempt.hints != old @attempt.hints {
    @message() is :hints
      and @attempt.hints == old @attempt.hints + 1
      and (old @attempt.hints == 0 or old @message() is :hints)
  }

  claim if action is not :hint | :next_level | :previous_level {
    @attempt.hints == old @attempt.hints and @attempt.has_hints_up == old @attempt.has_hints_up
  }

  // Nor does taking them give one away: a whistle that it changes is one that she's been told.
  spec solution = levels.all[old @attempt.level_index].solution
  claim if action is :take_hints {
    every beat, slot in @attempt.timeline.plan.whistles {
      slot == (old @attempt.timeline.plan).whistles[beat] or any at in 0..old @attempt.hints {
        solution[at].beat == beat and slot == solution[at].command
      }
    }
  }

  could_see_hints = @message() is :hints
  was_playing = @is_playing
  @interrupt()
  if action is :hint { @reply = :hints }
  {
    match action {
      :step => @attempt.go_to(@attempt.playhead + 1)
      :rewind => @attempt.go_to(@attempt.playhead - 1)
      :go_to_start => @attempt.go_to(0)
      :go_to_end => @attempt.go_to(@attempt.timeline.last_beat())
      :previous_whistle => @attempt.go_to_previous_whistle()
      :next_whistle => @attempt.go_to_next_whistle()
      :play_or_pause => if not was_playing { @play() }
      :whistle(command) => @attempt.whistle(command)
      :shift(shift) => @attempt.shift_whistle(shift)
      :remove_whistle => @attempt.remove_whistle()
      :clear => @attempt.clear()
      :undo => @attempt.undo()
      :recall_best => @attempt.recall_best()
      :hint => if could_see_hints { @attempt.add_hint_or_hide() } else { @attempt.show_hints() }
      :take_hints => @attempt.take_hints()
      :next_sheep => @attempt.choose_next_sheep()
      :next_level => @change_level(1)
      :previous_level => @change_level(-1)
      :toggle_help => @shows_help = not @shows_help
    }
  } catch refusal {
    @reply = :refusal(refusal)
  }
}

// A key with no action still counts as the one key for which hints cover a message, or are covered.
pub fn App.press_unused_key(edit self) {
  if @attempt.has_hints_up { @reply = :nothing }
}

// Pauses a gather that's playing, and ends the reply to her last key.
pub fn App.interrupt(edit self) {
  @is_playing = false
  @reply = :nothing
}

// The last level is followed by the first.
fn App.change_level(edit self, offset: Int) {
  proved require offset == 1 or offset == -1

  index = (@attempt.level_index + offset).floor_mod(levels.all.size)
  prove index != @attempt.level_index
  opened = @set_aside.swap_remove(index) else Attempt.new(index)
  left = replace(edit @attempt, opened)
  @set_aside[left.level_index] = left
}

fn App.play(edit self) {
  if @attempt.is_over() { @attempt.go_to(0) }
  @is_playing = true
}

// One beat of a gather that's playing.
pub fn App.tick(edit self) {
  claim @tells_outcome()

  @act(:step)
  @is_playing = not @attempt.is_over()
}
