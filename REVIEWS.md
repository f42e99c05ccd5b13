# Reviews

## 2027-01-07, at eebef97
**No bug was found.**

### What was tried
All of this was done with the built game on a terminal, but for the search of gathers.
- **Play:** `t` twice, with no hint, with too few whistles, and with a whistle left after the win. Undoing `t`, `c` and `b`. 10,000 edits on hill 8, after which a key takes about 1 ms.
- **Coming back:** 40,000 random keys over 160 sittings, which ended by `q` or a kill. The field and the timeline always came back as they were left, and no best got worse.
- **The save:** one that's cut short, doubled, reformatted, deeply nested or out of range. One that's reached by a link, or is a folder, a pipe or a device. One that's removed or replaced during play, or can't be written. Two games at once, with the lock and without it.
- **The terminal:** signals, Ctrl-Z, pipes, a terminal that's closed or stalled, sizes from 0 by 0 to 1000 by 300, shrinking it during play, no color, pasted text and bytes that aren't UTF-8.
- **Gathers:** the search in slow/every_gather.stet, which passes, and 320,000 random gathers.

Files that the player has no right to write weren't tried, since the review ran as root.

### For the owner to decide
Each of these is as NOTES.md says, so none is counted as a bug. The worst is first.
1. **A clear can't be undone after quitting.** On hill 2, press `l`, → three times, `w`, `c` and `q`. In the next sitting `u` says "There's nothing to undo", and the whistles are gone. `c` doesn't ask first, and it's next to `x` and `d`. Whistles that `b` or `t` replaced go the same way. Should the last undo step be saved?
2. **A sitting that can't be saved is lost at `q`.** Copy an older save over the file during play, and win a hill. The top row says "not saved", but not why. `q` quits at once, and only then gives the reason, when it's too late to keep the win. The same happens to one of two games that started without the lock. Should the reason be shown during play, or `q` ask first?
3. **Damage to one hill shuts her out of all eight.** With hill 8's `hints` changed to 9 in the file, the game doesn't start, and its message doesn't name the hill. The only way on that README.md gives is to remove the file, with every star and best. Should the sound hills be kept?
4. **Two pairs can block each other until dusk.** On hill 7, whistle `r` at 0, `w` at 27, `r` at 40, `w` at 43 and `r` at 48. From beat 52 to dusk the sheep stand as `B a b A` in the lane behind the pen, and ewe B is "cut off from her lamb". It's rare: the search found a waiting ewe only on hills 7 and 8, and the random gathers never did.

## 2027-01-07, at 1c57204
**No bug was found.** This review looked where the one above didn't, and its four cases still stand.

### What was tried
All of this was done with the built game on a terminal.
- **Rights:** a save, lock, folder or home that may not be read or written, and rights that come back during play. The game ran as root, but without root's power to override a file's mode. Files that belong to another user weren't tried.
- **Names:** odd values of HOME and `--save`, links on the way to the home save, a hard link, a lock that's a folder or a pipe, and bad options.
- **The disk:** syncs and renames that are slow or fail, each followed by `q`, repeated Ctrl-C, SIGTERM and SIGHUP. Low limits on file size and open files. The save was always whole, and a last save that failed always said so.
- **An upgrade:** 60 saves from random play of the game before `t` (b0c18ce). Each came back the same.
- **A real shell:** Ctrl-Z followed by `fg`, `bg`, `kill`, `exit`, a hangup or a second game. Starting in the background, and suspending a gather that's playing.
- **Keys and the screen:** 45 key codes and replies from various terminals, and keys that come before the start or right behind `q`. 720 screens of random play in tmux, under six values of TERM, each matched a full repaint.
- **Play:** the ticket's six cases, both open questions in NOTES.md, and `l`, `r` and `w` alone on every hill. The pace of Space, and memory over 1,200 changes of hill.

### For the owner to decide
None is counted as a bug, since README.md or NOTES.md allows it or an owner could fairly want it. The worst is first.
1. **A lock that can't be written stops all saving, and the message blames the save.** Make `save.json.lock` read-only, and leave the save and its folder writable. Every sitting is then "not saved", and ends with "couldn't save …/save.json: it can't be written: access is denied". Nothing tells her that the lock file is what's wrong. Nothing is saved on a disk that refuses locks either, which was tried by making that call fail. Should the message name the lock?
2. **`t` can lengthen the gap bars.** On hill 2, press End, Home, `l`, → 20 times, `w` and End, which wins with the bars ending at beat 31. After `h` and `t` they reach dusk, and give away that the new gather is lost. The ticket says that they "reach no farther than they did". This is the second open question in NOTES.md.
3. **"The old shepherd does no better" is said when he does.** On hill 1, press → 40 times, `w` and End. That wins with one whistle at beat 49, and his one whistle wins at beat 9. The message counts only whistles, but the best counts the beat too, so she may stop trying to improve it. Should it say "needs as many"?
4. **A circling dog can stick behind the pen until dusk.** On hill 1, press `l` and End. From beat 14 he stands between the fence and the bottom edge, while the panel says "circling left". `r` does the same there, and on hill 6 from beat 28. README.md says that he waits if he has no step, but the screen doesn't. Should the panel say that he's blocked, as it does for a sheep?
