// The state of the game. This module knows nothing about the screen.
import ./hill { Hill }

const map = """
  ^^^..................^^^
  ^......................^
  ........................
  ........................
  ........................
  ........................
  ........................
  ........................
  ........................
  ........................
  #########=___=##########
  .........=___=..........
  .........=___=..........
  .........=====..........
  """

pub type App { pub readonly hill: Hill }

pub fn App.new() -> App { App { hill: Hill.new(map) } }
