# Reviews

## 2027-01-07, at eebef97
**No bug was found.**

### What was tried
All of this was done with the built game on a terminal, but for the search of gathers.
- **Play:** `t` twice, with no hint, with too few whistles, and with a whistle left after the win. Undoing `t`, `c` and `b`. 10,000 edits on hill 8, after which a key takes about 1 ms.
- **Coming back:** 40,000 random keys over 160 sittings, which ended by `q` or a kill. The field and the timeline always came back as they were left, and no best got worse.
- **The save:** one that's cut short, doubled, reformatted, deeply nested or out of range. One that's reached by a link, or is a folder, a pipe or a device. One that's removed or replaced during play, or can't be written. Two games at once, with the lock and without it.
- **The terminal:** signals, Ctrl-Z, pipes, a terminal that's closed or stalled, sizes from 0 by 0 to 1000 by 300, shrinking it during play, no color, pasted text and bytes that aren't UTF-8.
- **Gathers:** the search in slow/every_gather.stet, which passes, and 320,000 random gathers.

Files that the player has no right to write weren't tried, since the review ran as root.

### For the owner to decide
Each of these is as NOTES.md says, so none is counted as a bug. The worst is first.
1. **A clear can't be undone after quitting.** On hill 2, press `l`, → three times, `w`, `c` and `q`. In the next sitting `u` says "There's nothing to undo", and the whistles are gone. `c` doesn't ask first, and it's next to `x` and `d`. Whistles that `b` or `t` replaced go the same way. Should the last undo step be saved?
2. **A sitting that can't be saved is lost at `q`.** Copy an older save over the file during play, and win a hill. The top row says "not saved", but not why. `q` quits at once, and only then gives the reason, when it's too late to keep the win. The same happens to one of two games that started without the lock. Should the reason be shown during play, or `q` ask first?
3. **Damage to one hill shuts her out of all eight.** With hill 8's `hints` changed to 9 in the file, the game doesn't start, and its message doesn't name the hill. The only way on that README.md gives is to remove the file, with every star and best. Should the sound hills be kept?
4. **Two pairs can block each other until dusk.** On hill 7, whistle `r` at 0, `w` at 27, `r` at 40, `w` at 43 and `r` at 48. From beat 52 to dusk the sheep stand as `B a b A` in the lane behind the pen, and ewe B is "cut off from her lamb". It's rare: the search found a waiting ewe only on hills 7 and 8, and the random gathers never did.
