# Notes

## Open questions
- "Rewinding lets her shift one whistle" could be a ration of one shift for each rewind. It's read here as: a shift moves one whistle and leaves the others alone, and she may do it as often as she likes.
- The spec doesn't ask for saved progress, so nothing is saved, and every hill is open from the start.

## Rules that must always hold
1. The same whistles always give me the same gather, however I rewound and edited my way to them.
2. Changing a whistle never changes what happened before it, and shifting one leaves my others alone.
3. A ewe parted from her lamb goes back for it, wherever the dog is.
4. The reason that a sheep shows me is true of the move that it made.
5. I win only with every ewe and every lamb in the pen, and with no more whistles than the hill allows.
6. No sheep is lost, stands in a wall or shares its place with another animal.
7. Every hill can be won.
