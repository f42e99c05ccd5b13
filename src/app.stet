// The state of the game. This module knows nothing about the screen.
import ./levels
import ./timeline { Timeline }

pub type App { pub readonly timeline: Timeline }

pub fn App.new() -> App { App { timeline: levels.all[0].open() } }
