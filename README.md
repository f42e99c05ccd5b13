# Whistle Them Down the Hill

A terminal puzzle. Bring ewes and their lambs off eight hills and into the pen, by placing a few whistles for your sheepdog on a timeline that you can step and rewind. Sheep move away from the dog, but lambs are slower, and a ewe who's parted from hers runs back past him.

    stet build
    tmp/main

It needs a terminal of at least 80 by 24, with or without color. To win the first hill, press `w` and then Space.

| Keys | What they do |
|-|-|
| `l` `r` `w` `d` | Whistle at this beat: circle left, circle right, walk up, lie down |
| ← → Space | Rewind a beat, step a beat, play or pause |
| ↑ ↓ Home End | Go to the previous or next whistle, or to the start or the end |
| `[` `]` `x` | Shift the highlighted whistle a beat earlier or later, or remove it |
| Tab | Ask the next sheep why it last moved |
| `u` `c` `h` | Undo, clear all whistles, get a hint or put the full list away |
| `t` | Take the hints that you've had, each at its own beat. Your whistles on other beats stay, so it's refused if too few are left |
| `b` | Bring back your best win on this hill: the fewest whistles, and then the earliest beat |
| `n` `p` `?` `q` | Next hill, previous hill, help, quit |

`@` is the dog, `A` is a ewe and `a` is her lamb. `•` is his path, and `:` marks the grass and heather on which sheep fear him, which is lighter too if you have 256 colors. The bars under the timeline show how far each lamb is behind, and `!` marks where its mother turns back.

## Saving
The game saves by itself, in `~/.local/state/whistle/save.json`. `--save FILE` keeps it somewhere else, and `--no-save` plays a new game that reads and writes nothing. To start over, quit and remove the file. The empty `.lock` file beside it keeps a second game out while one is running.

A save that can't be read, is damaged or is in use is left as it is, and the game says so and doesn't start. If saving fails as you play, the top row says "not saved" until it works again.

## What's proved
These hold for every call that returns. That the game doesn't panic is only tested.

**The gather**
- On one hill, the same whistles give the same gather, however they were edited. Changing a whistle changes nothing before it.
- No pair is lost. If the sheep start on open ground and no two animals start on one cell, that stays so.
- A count of steps is the length of the shortest real walk, over ground that holds sheep. So is a depth in the pen.
- No sheep leaps. It takes at most one step a beat, except that a returning ewe may take two, with ground that holds her between them. She takes more only to get past other animals, by a real walk, and no more than she must.
- A ewe who's more than four steps from her lamb turns back, wherever the dog is, and stays turned back until she's beside it. Each beat she gets as near to it as any free cell within two steps allows. She stands still only if there's no free cell nearer to it that she could walk to.
- Otherwise a loose sheep flees exactly when the dog is close, unless it's a lamb that's resting. A lamb that's loose, rested and not frightened follows its mother until it's beside her. It rests for a beat after a step, or for two in heather.
- A sheep's recorded reason is true of its move, and so are the gap and the dog's closeness that it records. It stands still only if it's resting or grazing, or if no cell that's free on its turn would serve its reason. So a sheep that's cornered, blocked or cut off really is.
- A lamb never leaves the pen, and a ewe leaves it only to get nearer to her lamb.
- The dog hears a whistle at once, and keeps to it until the next. Lying down, he stays put. Otherwise he takes one step toward the point that he's working, or around it the way that he was told, and waits only if he has no such step.

**Winning**
- A hill counts as won exactly when every ewe and every lamb is in the pen, and a pair counts as in only when both of its sheep are.
- Each hill is always played with its own map, starting places and allowance, and never has more whistles than that allows.
- A hill gets its star only while every pair is in at the playhead. Stepping to the win earns it, and it's never lost.
- A hill has its star exactly when it has a best. A best's whistles are all heard, and win that hill at its beat and no sooner.
- No win that you've stopped on is better than the best. A best gives way only to the win at the playhead, and only if that has fewer whistles heard, or as many and an earlier beat. So it's never lost, and never gets worse.
- Bringing back the best gives you its whistles, with the playhead on its win. It's refused only if there's no best.

**Editing**, where which key makes which edit is only tested
- Placing, removing or shifting a whistle changes just that one. A removal or a shift takes the last whistle at or before the playhead, and a shift moves it one beat. An edit is refused only if there's no whistle to edit or to spare, if a shift meets another whistle, if a whistle would be before the start or at dusk, or if a new one comes at the win.
- Taking hints puts each one that you've had at its own beat, and changes no other beat, so it gives none away. The playhead stays, unless the timeline now ends sooner, and how far the timeline may be shown doesn't change. It's refused only if you've had no hint, or if too few whistles are left for them all, and then the hill is as it was. If it changes your whistles, it's one step to undo, and otherwise it's none.
- Going to the next whistle reaches each one in turn, even after a win. A whistle that's shifted is still the one that the next shift or removal takes.
- Stepping and rewinding change no whistle, and undo brings back the whistles from before the last change. Only a clear shortens how far the timeline may be shown, and an undo straight after it, unless there's nothing to undo, brings at least that much back.

**Messages**, where the words for each and their drawing are only tested
- After a step, End or a beat of play, the message is the win's exactly when every pair is in, and dusk's exactly when it's dusk with sheep still out, whatever hints you've had. Only a refusal or asking for hints can cover either, and only until the next action.
- Asking adds at most one hint, which is then the message. It adds none while the ones before it are off the screen. Stepping, editing, taking hints, clearing and undoing leave a hill's hints as they are.

**Saving**, where all that's done with the file is only tested
- The save of any game that was played reads back, and is never taken for damaged. It gives the same open hill, and each hill's whistles, playhead, gap bars, hints, star and best. You come back paused, with the help closed, and are told of dusk or a win if you're at one.
- A save that opens has no more whistles than each hill allows, and each of its bests really wins, since those are checked as it's read.

## What's only tested
- What the proofs take as given: how a map is read, which ground holds a sheep or the dog, and the formula for distance as the crow flies.
- That each of the eight hills starts in order, and can be won with the whistles that it allows. Each hill's hints are read off the screen and typed in, and win it. So do those that `t` takes.
- Which point the dog works, and the width of his circle. Which step he or a fleeing ewe picks when several would do, and how any tie is broken.
- That a returning ewe runs for at most eight beats. slow/every_gather.stet tries that on every gather that the hills allow, and isn't part of the gate. She can wait for longer, if other animals box her lamb in.
- The words for each reason. They're compared with a story that's told from the animals' positions alone, for every sheep and beat of many gathers.
- The screen. Its header, field and panel are compared with the scene at every beat of two gathers on each hill. The marks of the dog's reach are read through a terminal emulator, on random gathers, with every kind of color support. That the game waits while the terminal is too small to show it is tried on random keys.
- The keys. Random ones are compared with a plain model, for the whistles, the playhead, undo, the length of the gap bars, the stars, the best that's shown, the hints and the message, with restarts from the save among them.
- The save file: when it's written, that it's whole however the game stops, and that a game writes over none that it couldn't read or that another is using. The real program is run on a simulated machine, with kills, power cuts, failing disks and several games at once. Which other saves count as damaged is tested by examples.

## The code
The rules are in src/: grid and hill have the ground, dog and sheep the moves, scene one beat, plan the whistles, and timeline the whole gather. rules states a sheep's turn for the claims, and src/proofs/ has the lemmas. levels has the maps, win, attempt and app have the player's state, and reasons has the sheep's words. save has what's kept of that state, save_file reads, locks and writes it, and autosave does so in the background. saved/ records the save's layout, for `stet accept`. view and the files named for it draw the screen. test/run.stet plays the built program on a terminal.
