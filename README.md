# Whistle Them Down the Hill

A terminal puzzle. Bring ewes and their lambs off eight hills and into the pen, by placing a few whistles for your sheepdog on a timeline that you can step and rewind. Sheep move away from the dog, but lambs are slower, and a ewe who's parted from hers runs back past him.

    stet build
    tmp/main

It needs a terminal of at least 80 by 24, and looks best with 256 colors. To win the first hill, press `w` and then Space.

| Keys | What they do |
|-|-|
| `l` `r` `w` `d` | Whistle at this beat: circle left, circle right, walk up, lie down |
| ← → Space | Rewind a beat, step a beat, play or pause |
| ↑ ↓ Home End | Go to the previous or next whistle, or to the start or the end |
| `[` `]` `x` | Shift the highlighted whistle a beat earlier or later, or remove it |
| Tab | Ask the next sheep why it last moved |
| `u` `c` `h` | Undo, clear all whistles, get a hint |
| `n` `p` `?` `q` | Next hill, previous hill, help, quit |

`@` is the dog, `A` is a ewe and `a` is her lamb. The bars under the timeline show how far each lamb is behind, and `!` marks where its mother turns back.

## What's proved
These hold for every call that returns. That the game doesn't panic is only tested.
- On one hill, the same whistles give the same gather, however they were edited. Changing a whistle changes nothing before it.
- A ewe who's more than four steps from her lamb turns back, wherever the dog is, and she moves if there's a free step toward it. A loose ewe who isn't going back is fleeing exactly when the dog frightens her.
- A sheep's recorded reason fits its move: returning or following brought it nearer to the other of its pair, fleeing took it farther from a dog who frightened it, and settling took it deeper into the pen. A lamb that steps has to rest on the next beat.
- A hill counts as won exactly when every ewe and every lamb is in the pen.
- A plan never has more whistles than it allows, and no edit changes that allowance. Placing, removing or shifting a whistle in a plan leaves the others alone.
- No pair is lost. If the sheep start on open ground and no two animals start on one cell, that stays so.

## What's only tested
- The measures that those rules rest on: the steps of a walk around walls, depth in the pen, and how near the dog has to be to frighten a sheep.
- That the dog obeys each command, which way a fleeing sheep goes, and that lambs flee and follow.
- That each hill starts in order, and can be won with the whistles that it allows.
- The screen and the keys, including which whistle a key edits and the words for each reason.

## The code
The rules are in src/: grid and hill have the ground, dog and sheep the moves, scene one beat, plan the whistles, and timeline the whole gather. levels has the maps, attempt and app have the player's state, and reasons has the sheep's words. view and the files named for it draw the screen. test/run.stet plays the built program on a terminal.
