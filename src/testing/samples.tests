// Text that several files of tests expect. It's spelled out, and not taken from the game.

pub const dusk_message = "Dusk, and there are sheep still out. Rewind, and shift a whistle."
pub const choice = "Press q to quit anyway, or any other key to play on."

// A hill's entry in the save, before it has been played.
pub const untouched_hill = `{"whistles":[],"playhead":0,"seen":0,"hints":0,"has_hints_up":false}`
