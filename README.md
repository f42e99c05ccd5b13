# Whistle Them Down the Hill

A terminal puzzle. Bring ewes and their lambs off eight hills and into the pen, by placing a few whistles for your sheepdog on a timeline that you can step and rewind. Sheep move away from the dog, but lambs are slower, and a ewe who's parted from hers runs back past him.

    stet build
    tmp/main

It needs a terminal of at least 80 by 24, with or without color. To win the first hill, press `w` and then Space.

| Keys | What they do |
|-|-|
| `l` `r` `w` `d` | Whistle at this beat: circle left, circle right, walk up, lie down |
| ← → Space | Rewind a beat, step a beat, play or pause |
| ↑ ↓ Home End | Go to the previous or next whistle, or to the start or the end |
| `[` `]` `x` | Shift the highlighted whistle a beat earlier or later, or remove it |
| Tab | Ask the next sheep why it last moved |
| `u` `c` `h` | Undo, clear all whistles, get a hint or put the full list away |
| `t` | Take the hints that you've had, each at its own beat. Your whistles on other beats stay, so it's refused if too few are left |
| `b` | Bring back your best win on this hill: the fewest whistles, and then the earliest beat |
| `n` `p` `?` `q` | Next hill, previous hill, help, quit |

`@` is the dog, `A` is a ewe and `a` is her lamb. `•` is his path, and `:` marks the grass and heather on which sheep fear him, which is lighter too if you have 256 colors. The bars under the timeline show how far each lamb is behind, and `!` marks where its mother turns back.

## Saving
The game saves by itself, in `~/.local/state/whistle/save.json`. `--save FILE` keeps it somewhere else, and `--no-save` plays a new game that reads and writes nothing. To start over, quit and remove the file. The empty `.lock` file beside it keeps a second game out while one is running.

A save that can't be read, is damaged or is in use is left as it is, and the game says so and doesn't start. If saving fails as you play, the top row says "not saved" until it works again. If it fails when you press `q`, the game stays open and says why, so you can put that right or press `q` again to quit anyway.

If the game names a damaged hill, you can reset that one and keep the others. Open the save in a text editor. After `"hills":[` it has an entry for each hill, from 1 to 8, with commas between them. Each begins with `{"whistles":`, but don't count one that comes right after `"best":`, which is part of the entry that it's in. Replace that hill's whole entry, with any best, by this:

    {"whistles":[],"playhead":0,"seen":0,"hints":0,"has_hints_up":false}

That hill loses its whistles, hints, star and best. If another is damaged too, the game names it next.

## What's proved
These rules are proved of the game's state, provided that it doesn't crash. That it doesn't crash is only tested. So are what each key does, what the screen shows and all that's done with the save file.

A *gather* is one run of a hill, from beat 0 to a win or dusk. The *playhead* is the beat that you're looking at. A sheep is *loose* while it's outside the pen.

**The gather**
- On one hill, the same whistles give the same gather, however they were edited. Changing a whistle changes nothing before it.
- No pair is lost. No sheep stands where sheep can't go or shares its cell with another animal, provided that none starts that way.
- Steps between two sheep, or from inside the pen to outside it, are counted along the shortest walk that a sheep could take.
- No sheep leaps a wall. It takes at most one step a beat, but a ewe who's running back to her lamb may take two. She takes more only to get past other animals, and then no more than she must.
- A ewe who's more than four steps from her lamb turns back, wherever the dog is, and keeps on until she's beside it. Each beat she gets as near to it as two steps allow. She stands still only if she can reach no free cell that's nearer.
- Any other loose sheep flees exactly when the dog is close, unless it's a lamb that's resting. A lamb rests for a beat after each step, or for two in heather. When a loose lamb is neither resting nor fleeing, it follows its mother until it's beside her.
- The reason that a sheep records for each beat is true, including how far its ewe or lamb was, and whether the dog was close. It stands still only if it's resting or grazing, or has no free cell to go to for that reason. So a sheep that's cornered, blocked or cut off really is.
- A lamb never leaves the pen, and a ewe leaves it only to get nearer to her lamb.
- The dog obeys a whistle at once, and keeps to it until the next. Lying down, he stays put. Otherwise he takes one step a beat, toward the point that he's aiming at or around it the way that he was told. He waits only if he has no such step.
- He counts as blocked, or as in the middle of the flock, exactly when he stayed put in the beat just played and wasn't lying down. He then really had no such step. It's the middle exactly when he was walking up and already stood on the point that he's aiming at.

**Winning**
- A hill is won exactly when every ewe and every lamb is in the pen. A pair counts as in only when both of its sheep are.
- Each hill is always played with its own map and starting places, and never with more whistles than it allows.
- A hill earns its star when the playhead reaches a win, and at no other time. The star is never lost, and a hill has one exactly when it has a best win.
- A best's whistles win that hill at the beat that it gives, and no sooner. They all come before that beat.
- No win that the playhead has reached is better than the best. Only a better one replaces it: one with fewer whistles before the win, or as many and an earlier beat. So a best is never lost, and never gets worse.
- Bringing back the best gives you its whistles, with the playhead on its win. It's refused only if there's no best.

**Editing a hill.** That its whistles, playhead, gap bars, hints and undo steps are kept while you visit another hill is only tested.
- Placing, removing or shifting a whistle changes just that one. Removing and shifting take the last whistle at or before the playhead. A shift moves it one beat, and it's still the one that the next shift or removal takes.
- Placing is refused only at a win, at dusk or with no whistle to spare. Removing and shifting are refused only if there's no whistle to take, or if a shift would meet another whistle, pass the start or reach dusk.
- Taking hints never gives away one that you haven't had. It puts each hint on your list at its own beat, and changes no other beat. That the list has all that you've had is only tested.
- Taking hints is refused only if you've had none, or have too few whistles left for them all, and then it changes nothing. The playhead stays where it is, unless the timeline now ends sooner.
- Stepping and rewinding change no whistle. Going to the next whistle reaches each one in turn, even after a win.
- Each change to your whistles is one step to undo, and nothing else is. Undo brings back the whistles from before the last change.
- The game remembers how far you've stepped, which limits the gap bars. Taking hints leaves that as it is, and only a clear sets it back. An undo straight after the clear restores it, if there's anything to undo.

**Messages**
- After a step, End or a beat of play, you're told of a win exactly when every pair is in, and of dusk exactly when it's dusk with sheep still out, whatever hints you've had.
- While you play, only a refusal or asking for hints can cover that news. The hints cover it only until your next action. That a refusal goes as soon is only tested. So is the question that `q` asks when it can't save, which covers any message until you answer.
- Asking adds at most one hint, and the hints are then the message. If you've had some already, it adds one only while they're the message. Stepping, editing, taking hints, clearing and undoing leave your hints as they are.

**Saving**
- The save of any game that was played reads back, and is never taken for damaged. It gives the same open hill, and each hill's whistles, playhead, gap bars, hints, star and best, but not its undo steps. You come back paused, with the help closed, and are told of dusk or a win if you're at one.
- A save that opens has no more whistles than each hill allows, and each of its bests really wins. Both are checked each time that it's read.

## What's only tested
- What the proofs take as given: how a map is read, which ground a sheep or the dog can stand on, and the formula for distance as the crow flies.
- That every animal starts on its own cell of grass, and that each of the eight hills can be won with the whistles that it allows. Each hill's hints are read off the screen and typed in, and win it. So do those that `t` takes.
- Which point the dog aims at, and the width of his circle. Which step he or a fleeing ewe picks when several would do, and how any tie is broken.
- That a returning ewe runs for at most eight beats. slow/every_gather.stet tries that on every gather that the hills allow, and isn't part of the gate. She can wait for longer, if other animals box her lamb in.
- The words for each reason. They're compared with a story that's told from the animals' positions alone, for every sheep and beat of many gathers. The dog's line is read off the screen and compared with where he went, on random gathers.
- What you're told of the old shepherd at a win. It's compared with the win that his hints give, on random wins near his.
- The screen. Its header, field and panel are compared with the scene at every beat of two gathers on each hill. The marks of the dog's reach are read through a terminal emulator, on random gathers, with every kind of color support. That the game waits while the terminal is too small to show it is tried on random keys.
- The keys. Random ones are compared with a plain model, for the whistles, the playhead, undo, the length of the gap bars, the stars, the best that's shown, the hints and the message, with restarts from the save among them.
- The save file: when it's written, that it's whole however the game stops, that `q` saves it or first says why it can't, and that a game writes over none that it couldn't read or that another is using. The real program is run on a simulated machine, with kills, power cuts, failing disks and several games at once. Which other saves count as damaged is tested by examples, and which hill is named on saves that are damaged at random.

## The code
The rules are in src/: grid and hill have the ground, dog and sheep the moves, scene one beat, plan the whistles, and timeline the whole gather. rules states a sheep's turn for the claims, and src/proofs/ has the lemmas. levels has the maps, win, attempt and app have the player's state, and reasons has the sheep's words. save has what's kept of that state, save_file reads, locks and writes it, and autosave does so in the background. saved/ records the save's layout, for `stet accept`. view and the files named for it draw the screen. test/run.stet plays the built program on a terminal.
