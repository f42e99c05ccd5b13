# Notes

## Rules that must always hold
1. The same whistles always give me the same gather, however I rewound and edited my way to them.
2. Changing a whistle never changes what happened before it, and shifting one leaves my others alone.
3. A ewe parted from her lamb goes back for it, wherever the dog is.
4. What I'm told is true: why a sheep moved or stood still, what the dog did in the beat just played, and how the old shepherd's win compares with mine.
5. I win only with every ewe and every lamb in the pen, and with no more whistles than the hill allows.
6. No sheep is lost, stands in a wall, leaps one or shares its place with another animal.
7. Every hill can be won, by following its hints just as they're shown.
8. When I step to the end of a gather, I'm told whether I won or lost, whatever hints I've had.
9. Taking hints never gives away one that I haven't had, and leaves my hints as they were. If it changed my whistles, one undo brings back exactly those that I had.
10. On any terminal, empty grass or heather is marked exactly where a sheep would fear the dog, apart from his path.
11. When I come back, every hill is as I left it.
12. A hill has its star exactly when it has a best. A best really wins, with as many whistles and at the beat that it shows. It's never lost, and never gets worse.
13. However the game stops, my save is whole. The game never writes over one that it couldn't read, or that another game is using.
14. While I can see the game, `q` never leaves it unsaved without first telling me why.

## Other rules

### The gather
- In each beat the dog moves first, and then each ewe followed by her lamb, from A to C. A gather ends before dusk when the last sheep is in, and a pair counts as in only when both are.
- Apart from a parted ewe, an animal takes at most one step a beat, to any of the eight cells around, so it may cut the corner of a wall. A tie between steps goes downhill. Steps between sheep are counted along the shortest walk.
- The dog starts lying down, and keeps to a command until the next. He works the middle of the ewes outside the pen, or of the lambs outside it once the ewes are in. He walks up toward that point, or circles five cells out from it, clockwise for left.
- He leaps walls and water, which stop sheep. Crags and fences stop both, and he keeps out of the pen.
- Sheep outside the pen flee him within about 3.6 cells, even across a wall. When he lies down, only those beside him do.
- A parted ewe runs back two cells a beat, as near to her lamb as that allows, even past other sheep or a dog in a gateway, until she's beside it. If they leave her no nearer cell within two, she pushes on in that beat to the first that's free. She shoves nobody aside, so if her lamb is boxed in, she waits as near to it as she can get, and two pairs may block each other until dusk.
- A lamb rests for a beat after each step, or for two in heather. It flees toward its mother where it can, and when the dog isn't close, it follows her until it's beside her.
- Sheep in the pen ignore the dog and move to the back. A lamb never leaves it, and a ewe does only to get nearer to a lamb that's too far behind.
- A sheep stands still only if it's resting or grazing, or has no free cell that serves its reason.

### The screen
- The field shows the dog's next six beats.
- If he stayed put in the beat just played and wasn't lying down, his line says why. He's "in the middle of the flock" if he was walking up and stood on the point that he works as that beat began, and otherwise "blocked from" what he was told. Past a win, it's the line for the winning beat.
- The gap bars and the timeline's star show only as far as the player has stepped, with these whistles or earlier ones, and no farther than the gather lasts. So an edit may lengthen them again, and a hint that she takes may lie beyond them. Only a clear sets them back, and undoing it shows them as far as before, or as far as she has stepped since. After a clear with no whistles to clear, they come back with the undo of the change before it, if there is one.
- A refusal is the message until her next action or `q`. While hints are up, any key ends it, even one that the game has no use for.
- Every key closes the help and does nothing else, except that Ctrl-C quits and Ctrl-Z suspends. The terminal library passes on no key that it can't name, such as the keypad's 5 without Num Lock.
- While the terminal is too small, the game waits and takes none of its keys but `q`. A gather that was playing goes on once it can be seen.

### Whistles and wins
- A beat holds one whistle, and a new one there replaces it. Placing one is refused at a win, at dusk or with none to spare.
- A shift or a removal applies to the last whistle at or before the playhead, and a shifted whistle stays the highlighted one. A shift is refused if it would meet another whistle, pass the start or reach dusk. Shifts aren't rationed.
- An edit leaves the playhead where it is, unless the timeline now ends sooner or it was on the whistle that's shifted. A clear takes it to the start, and `b` to the best's win.
- Each change to her whistles is one step to undo, and nothing else is, not even a `c`, `b` or `t` that leaves them as they were. Each hill keeps its own whistles, playhead, gap bars, hints and undo steps while she visits another.
- A whistle on the winning beat or later is never heard and is no part of a best, but it uses one of the hill's allowance. The playhead can go on past the win as far as that whistle, and ↓ reaches it. End and Space stop at the win.
- A win counts, for the star and the best, once the playhead is on it or past it, whether she stepped there or an edit brought the win to it. A tie keeps the older best. `b` is refused on a hill that she hasn't won.
- A win is compared with the old shepherd's as two bests are. If the whistles differ, she's told how many he needs. With as many, she's told his beat if it's earlier than hers, and otherwise that he does no better.

### Hints
- Hints cost nothing. When they aren't on the screen, `h` shows those that she's had, or the first. When they are, it adds the next, or puts the full list away. They stay up in place of the brief whatever else she does, but at dusk or a win they're on the screen only from an `h` until any other key, and are back when she rewinds.
- `t` works whether the hints are up or put away, and even at dusk or a win. A hint replaces any whistle on its beat, and then needs none to spare. If she's had no hint on this hill, or they don't all fit, `t` is refused and takes none.

### Saving and quitting
- The save has the open hill, and each hill's whistles, playhead, gap bars, hints and best. She comes back paused, with the help closed, ewe A asked and nothing to undo. A hill that she left at dusk or a win says so, even if hints covered that.
- Any change to those is saved within a second. All of it is saved again, even if nothing has changed, when the game ends by `q`, Ctrl-C or a signal, or its terminal is closed. A missing or empty file is a new game, and one that's removed or emptied during play is written again.
- A save fails if the file can't be written, if the game doesn't have the lock, or for as long as something else is in the save's place. The game starts and goes on all the same, and tries again at each change and at the end. If that last try fails, it gives the reason on standard error, and `q` exits with 1. Ctrl-C exits with 130 either way.
- When `q` can't save, the game pauses, and its question has the reason that standard error would give. The question covers any other message, and a second `q` tries once more before it quits. Any other key but Ctrl-C and Ctrl-Z only puts it away, and one that's typed before it appears is dropped. On a terminal that's too small, `q` doesn't ask.
- A game that can't write the lock file starts without the lock, and keeps nobody out until it has it. The reason names the lock file if that's there but can't be written or locked, unless another game has it. A link that leads nowhere counts as there.
- The game also refuses to start if the folder of a `--save` file is missing, or if it needs HOME and that isn't set. Whenever it refuses a save, it says why in one line, and exits with 1.
- A save is damaged if it's cut short, isn't a save, as no file over 1 MiB is, or holds what play couldn't give. That includes a playhead beyond the gap bars, a whistle beyond them that isn't a hint that she's had, hints that were put away before the last, and a playhead on a win that the best doesn't match or beat.
- The lowest damaged hill is named, also when one of its values is out of range or of the wrong type. A file with a field that's missing, repeated or unknown isn't a save, and no hill is named for that. But a hill with a value that's out of range or of the wrong type is named in spite of an unknown field, or of one that's missing later in the file.
