# Whistle Them Down the Hill

This is a puzzle for the terminal, about timing a sheepdog's commands. On each of eight hills you have to bring the ewes and their lambs into the pen before dusk, with only a few whistles. Sheep move away from the dog, but lambs are slower, and a ewe who's parted from hers runs back past him.

You place your whistles on a timeline of 60 *beats*, and watch the *gather* that they give. If it goes wrong, you can rewind, shift a whistle and watch again. The *playhead* is the beat that you're looking at.

## Winning your first hill
You need Stet to build the game, and a terminal of at least 80 by 24, with or without color. From this folder, build it and start a new game:

    stet build
    tmp/main --no-save

Press `w` to walk the dog up, and then Space to play the gather. He drives the pair down the hill, and at beat 9 the game says:

    Every pair is in, with 1 whistle. The old shepherd does no better.
    Press n for the next hill.

The old shepherd has a way to win each hill, and `h` tells you it one whistle at a time. Press `q` to quit. To keep your progress next time, leave out `--no-save`.

## Playing
On the field, `@` is the dog, `A` is a ewe and `a` is her lamb. `•` is his path, and `:` marks the grass and heather on which sheep fear him, which is lighter too if you have 256 colors. The *gap bars* under the timeline show how far each lamb is behind, and `!` marks where its mother turns back. A hill that you've won gets a star in the top row.

| Keys | What they do |
|-|-|
| `l` `r` `w` `d` | Whistle at this beat: circle left, circle right, walk up, lie down |
| ← → Space | Rewind a beat, step a beat, play or pause |
| ↑ ↓ Home End | Go to the previous or next whistle, or to the start or the end |
| `[` `]` `x` | Shift the highlighted whistle a beat earlier or later, or remove it |
| Tab | Ask the next sheep why it last moved |
| `u` `c` `h` | Undo, clear all whistles, get a hint or put the full list away |
| `t` | Take the hints that you've had, each at its own beat. Your whistles on other beats stay, so it's refused if too few are left |
| `b` | Bring back your best win on this hill: the fewest whistles, and then the earliest beat |
| `n` `p` `?` `q` | Next hill, previous hill, help, quit |

## Saving
The game saves by itself, in `~/.local/state/whistle/save.json`. `--save FILE` keeps it somewhere else, and `--no-save` plays a new game that reads and writes nothing. To start over, quit and remove the file. The empty `.lock` file beside it keeps a second game out while one is running.

A save that can't be read, is damaged or is in use is left as it is, and the game says so and doesn't start. If saving fails as you play, the top row says "not saved" until it works again. If it fails when you press `q`, the game stays open and says why, so you can put that right or press `q` again to quit anyway.

If the game names a damaged hill, you can reset that one and keep the others. Open the save in a text editor. After `"hills":[` it has an entry for each hill, from 1 to 8, with commas between them. Each begins with `{"whistles":`, but don't count one that comes right after `"best":`, which is part of the entry that it's in. Replace that hill's whole entry, with any best, by this:

    {"whistles":[],"playhead":0,"seen":0,"hints":0,"has_hints_up":false}

That hill loses its whistles, hints, star and best. If another is damaged too, the game names it next.

## What's proved
`stet prove` proves these of the game's state, for any way of playing in which it doesn't crash.

- The same whistles always give the same gather, and changing a whistle changes nothing before it.
- No sheep is lost or leaps a wall. If the animals start on cells of their own, on open ground, no sheep ever shares a cell or stands where sheep can't go.
- A ewe who's more than four steps from her lamb turns back, wherever the dog is. The reason that each sheep records for moving or standing still is true.
- The dog obeys a whistle at once, and stands still only if he's lying down or has no step that would obey it.
- A hill is won exactly when every ewe and lamb is in the pen, and never with more whistles than it allows.
- You earn a star only by reaching a win, and never lose it. Your best really wins, and never gets worse.
- Placing, shifting or removing a whistle changes only that one, and each change is one step to undo.
- Asking gives you at most one new hint, and taking hints never gives away one that you haven't had.
- When you step to a win or to dusk, that's the message that the game chooses, whatever hints you've had.
- The text of a save reads back as the hills that were saved, and is never taken for damaged.

Each time that a save is read, the game checks that it has no more whistles than its hills allow, and that its bests really win.

## What's only tested
`stet test --scripts` runs the tests. Nothing here is proved.

- **The hills.** The tests check that the maps are read correctly, that the animals start on their own cells of grass, and that each hill's hints win it.
- **The finer points of a move.** These are which ground holds an animal, how distance is measured as the crow flies, where the dog aims, and which step an animal picks when several would do.
- **How soon a ewe gets back.** She runs for at most eight beats, though she may wait longer if her lamb is boxed in. `stet run slow/every_gather.stet` tries that on every possible gather, and takes minutes.
- **The keys.** Random keys are compared with a plain model of the game, and shouldn't crash it.
- **The screen and its words.** They're compared with where the animals really went. That includes each sheep's reason, the dog's line and what you're told of the old shepherd.
- **The save file and quitting.** The real program runs on a simulated machine, with kills, power cuts, failing disks, damaged saves and several games at once.

## The code
`NOTES.md` has the rules that the game has to keep. The code is in `src/`.

| Files | What they hold |
|-|-|
| `grid.stet`, `hill.stet`, `levels.stet` | The ground, and the eight hills with their solutions |
| `dog.stet`, `sheep.stet`, `scene.stet` | How each animal moves, and one beat of them all |
| `plan.stet`, `timeline.stet`, `win.stet` | The whistles, the gather that they give, and how wins compare |
| `attempt.stet`, `app.stet`, `refusal.stet` | One hill in play, the whole game, and why an action may be refused |
| `main.stet`, `sitting.stet` | Starting and ending, and what runs after each event |
| `keys.stet`, `quitting.stet` | What each key does, and all that follows a `q` |
| `view.stet`, `*_view.stet`, `palette.stet` | The screen's layout, its parts and its colors |
| `messages.stet`, `reasons.stet` | The words under the timeline, and each sheep's words |
| `save.stet`, `diagnosis.stet` | What's in a save, and which hill to blame if it can't be decoded |
| `save_file.stet`, `autosave.stet` | Reading, locking and writing the save, and writing it in the background |
| `rules.stet`, `proofs/` | A sheep's turn as the claims state it, and the lemmas |
| `*.tests`, `testing/` | The tests, by module or by topic, and the helpers that they share |

The spec functions, `rules.stet` and the tests' models, such as the one in `model.tests`, resemble the code on purpose. Keep them apart from it, so that one slip can't change both.

Outside `src/`, `test/run.stet` plays the built game on a real terminal, and `saved/` records the save's layout for `stet accept`.
