# Notes

## Rules that must always hold
1. The same whistles always give me the same gather, however I rewound and edited my way to them.
2. Changing a whistle never changes what happened before it, and shifting one leaves my others alone.
3. A ewe parted from her lamb goes back for it, wherever the dog is.
4. The reason that a sheep shows me is true of the move that it made, or of why it stood still.
5. I win only with every ewe and every lamb in the pen, and with no more whistles than the hill allows.
6. No sheep is lost, stands in a wall, leaps one or shares its place with another animal.
7. Every hill can be won.
8. When I step to the end of a gather, I'm told whether I won or lost, whatever hints I've had.
9. The hints, followed just as they're shown, win every hill.
10. On any terminal, empty grass or heather is marked exactly where a sheep would fear the dog, apart from his path.
11. When I come back, every hill is as I left it.
12. A hill has its star exactly when it has a best. A best really wins, with as many whistles and at the beat that it shows, and it never gets worse.
13. However the game stops, my save is whole. The game never writes over one that it couldn't read, or that another game is using.
14. Taking hints never gives away one that I haven't had, and leaves my hints as they were.
15. After taking hints has changed my whistles, one undo brings back exactly those that I had.
16. While I can see the game, `q` never leaves it unsaved without first telling me why.
17. The dog's line is true of the beat just played.
18. What I'm told about the old shepherd's win is true.

## Other rules
- A gather lasts 60 beats, until dusk. It ends sooner when the last sheep is in, and the gate shuts.
- In each beat the dog moves first, and then each ewe followed by her lamb, from A to C. A tie between steps goes downhill.
- The dog starts lying down, and keeps to a command until the next. A beat holds one whistle, and a new one there replaces it.
- He works the middle of the loose ewes, or of the loose lambs once the ewes are in. He circles five cells out from it, clockwise for left.
- If he stayed put in the beat just played and wasn't lying down, his line says why. He's "in the middle of the flock" if he was walking up and stood on the point that he works as that beat began, and otherwise "blocked from" what he was told. Past a win, it's still the line for the winning beat.
- He leaps walls and water, which stop sheep. Crags and fences stop both, and he keeps out of the pen.
- A step goes to any of the eight cells around, so it may cut the corner of a wall.
- Sheep fear him within about 3.6 cells, even across a wall. When he lies down, only those beside him do.
- A ewe is parted at five steps' walk from her lamb. She runs back two cells a beat, even past other sheep or a dog in a gateway, until she's beside it. If they leave her no nearer cell within two, she pushes on in that beat to the first that's free. She shoves nobody aside, so if her lamb is boxed in, she waits as near to it as she can get, and two pairs may block each other until dusk.
- A lamb rests for a beat after each step, or for two in heather. It flees toward its mother where it can, and follows her when the dog isn't close.
- Sheep in the pen ignore the dog and move to the back, but a ewe still leaves it for a lamb that's too far behind.
- A shift or a removal applies to the last whistle at or before the playhead. A shift moves just that whistle, and never past another. Shifts aren't rationed.
- A whistle that's left after the win is never heard, but it's still one of the hill's allowance. The playhead can go on past the win as far as that whistle, to shift or remove it. End and Space stop at the win.
- The timeline shows gaps and the win only as far as the player has stepped, with these whistles or earlier ones. An edit hides none of that, but a clear does. Undoing the clear shows it as far as before, or as far as she has stepped since. A clear with no whistles to clear isn't a step to undo, so its bars come back with the undo of the change before it, if there is one.
- The field shows the dog's next six beats.
- A hill earns its star once the playhead is on the win or past it, whether she stepped there or an edit brought the win to it. Hints cost nothing.
- A win counts for the hill's best at just those moments. The best has the fewest whistles heard, and then the earliest beat, and a tie keeps the older. A whistle on the winning beat or later is no part of it. Clearing and undoing never take it away.
- A win is compared with the old shepherd's as two bests are. If the whistles differ, she's told how many he needs. With as many, she's told his beat if it's earlier than hers, and otherwise that he does no better.
- `b` replaces her whistles with the best's, and goes to its win. That's a step to undo only if the whistles change. It's refused on a hill that she hasn't won.
- When the hints aren't on the screen, `h` shows those that she's had, or the first. When they are, it adds the next, or puts the full list away. Each hill keeps its own hints, shown or hidden.
- `t` puts each hint that she's had on this hill at its own beat, whether they're up or put away, and even at dusk or a win. Her own whistles stay, but for one on a hint's beat. The playhead and the gap bars are as after any other edit, so a hint may lie beyond the bars, and the bars grow again if the gather now lasts longer. It's a step to undo only if the whistles change, and a win with them counts like any other.
- `t` is refused if she's had no hint on this hill, or if there aren't enough whistles left for all of those that she's had. A hint on a beat that already has a whistle needs none.
- Hints stay up in place of the brief while she steps, edits, takes them, clears or undoes, but a refusal covers them for one key. At dusk or a win they're on the screen only from an `h` until another key, and they're back when she rewinds. Both times any key counts, even one that the game has no use for.
- Every key closes the help and does nothing else, except that Ctrl-C quits and Ctrl-Z suspends. The terminal library passes on no key that it can't name, such as the keypad's 5 without Num Lock.
- While the terminal is too small, the game waits and takes none of its keys but `q`. A gather that was playing goes on once it can be seen.
- The save has the open hill, and each hill's whistles, playhead, gap bars, hints and best. She comes back paused, with the help closed, ewe A asked and nothing to undo. A hill that she left at dusk or a win says so, even if hints covered that.
- Any change to those is saved within a second, and all of it again when the game ends by `q`, Ctrl-C or a signal, or its terminal is closed. A missing or empty file is a new game.
- The game doesn't start if the save can't be read, is damaged or is in use, if the folder of a `--save` file is missing, or if it needs HOME and that isn't set. It says why in one line, and exits with 1. It does start if the save only can't be written, or its lock file can't be used.
- A save is damaged if it's cut short, isn't a save, as no file over 1 MiB is, or holds what play couldn't give. That includes a playhead beyond the gap bars, a whistle beyond them that isn't a hint that she's had, hints that were put away before the last, and a playhead on a win that the best doesn't match or beat.
- The lowest damaged hill is named, also when one of its values is out of range or of the wrong type. A file with a field that's missing, repeated or unknown isn't a save, and no hill is named for that.
- If a save fails, the game goes on, and the top row says "not saved" until one works. It tries again at each change and at the end, even if nothing has changed. If that last try fails, it says so on standard error, and `q` exits with 1. Ctrl-C still exits with 130.
- `q` tries to save, even if nothing has changed, and quits if that works. If it fails, the game pauses and asks whether to quit anyway, with the reason as standard error would give it. That `q` counts as a key for a refusal or the hints. A second `q` tries once more and quits. Any other key but Ctrl-C and Ctrl-Z only puts the question away, and one that's typed before the question appears is dropped. On a terminal that's too small, `q` doesn't ask.
- A game keeps others out by locking an empty file beside the save, with `.lock` added to its name, which stays there. One that can't write that file starts without the lock, so it keeps nobody out, and saves nothing until it has it. The reason names the lock file if that's there but can't be written or locked, unless another game has it. A link that leads nowhere counts as there.
- If something else is put in the save's place during play, saving fails until that's gone. A save that's removed or emptied is written again.
