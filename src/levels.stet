// The hills, in the order that teaches them best.
import ./hill { Hill }
import ./plan { Plan, Whistle, dusk }
import ./scene { Scene }
import ./timeline { Timeline }

// How the old shepherd wins. Each of his whistles is one hint, and has a beat of its own.
pub type Solution = List<Whistle> where has_own_beats(it)

fn has_own_beats(whistles: [Whistle]) -> Bool {
  claim result == every at, whistle in whistles {
    whistle.beat < dusk and every earlier in 0..at { whistles[earlier].beat != whistle.beat }
  }

  for at, whistle in whistles {
    if whistle.beat == dusk or whistles[..at].any(earlier => earlier.beat == whistle.beat) {
      return false
    }
  }

  true
}

// `allowance` is how many whistles the player gets. `Ground` and `Scene.new` say how a map is
// spelled.
pub data Level { name: Text, brief: Text, allowance: Size, solution: Solution, map: Text }

// Whether a gather has this level's hill, its starting places and its allowance of whistles.
pub spec fn Level.is_played_in(self, timeline: Timeline) -> Bool {
  identical(timeline.hill, Frozen.of(Hill.new(@map)))
    and timeline.scenes[0] == Scene.new(@map)
    and timeline.plan.allowance == @allowance
}

// The level as it starts, with no whistles.
pub fn Level.open(self) -> Timeline {
  claim @is_played_in(result)

  Timeline.new(Frozen.of(Hill.new(@map)), Scene.new(@map), Plan.new(@allowance))
}

// Hints are up from the first that's asked for, and can be put away only after the last.
pub fn Level.allows_hints(self, hints: Size, are_up: Bool) -> Bool {
  if are_up { 1 <= hints <= @solution.size } else { hints == 0 or hints == @solution.size }
}

pub type LevelIndex = Int where 0 <= it < all.size

pub const all: List<Level> = [
  Level {
    name: "First Light",
    brief: "Sheep move away from the dog. Press w to walk him up, then → to step through the "
      + "gather. Bring ewe A and her lamb a into the pen.",
    allowance: 2,
    solution: [Whistle(0, :walk_up)],
    map: """
      ^^^^^.............^^^^^^
      ^^.........@.........^^^
      ^......................^
      ........................
      ........................
      ...........a............
      ...........A............
      ........................
      ........................
      ........................
      ##########=___=#########
      ~~~~~~~~~~=___=~~~~~~~~~
      ..........=___=.........
      ..........=====.........
      """,
  },
  Level {
    name: "Away to Me",
    brief: "He's on the wrong side. Circle him with l or r until the sheep are between him and "
      + "the pen, and then walk him up.",
    allowance: 3,
    solution: [Whistle(0, :circle_right), Whistle(8, :walk_up)],
    map: """
      ^^^^...............^^^^^
      ^^...................^^^
      ^......................^
      ........................
      .........a..............
      .........A.......@......
      ........................
      ........................
      ........................
      ........................
      ########=___=###########
      ........=___=...........
      .^^.....=___=......^^^..
      ^^^^....=====.....^^^^^^
      """,
  },
  Level {
    name: "The Long Field",
    brief: "A lamb has half its mother's pace, and at five steps apart she turns back. Lie the "
      + "dog down with d in time for the lamb to catch up.",
    allowance: 4,
    solution: [Whistle(0, :walk_up), Whistle(8, :lie_down), Whistle(14, :walk_up)],
    map: """
      ^^^^^^^^^^.......^^^^^^^
      ^^^^^^...............^^^
      ^^^....................^
      ^.......................
      ........................
      ........................
      ........................
      .................====...
      @...aA...........___=...
      .................___=...
      .................___=...
      ,,...............====...
      ,,,,....................
      ^,,,,,............,,,,,^
      """,
  },
  Level {
    name: "The Ford",
    brief: "Sheep won't swim, though the dog will. Aim them across the ford so that they come "
      + "out facing the pen.",
    allowance: 5,
    solution: [
      Whistle(0, :circle_right),
      Whistle(11, :walk_up),
      Whistle(16, :lie_down),
      Whistle(22, :walk_up),
    ],
    map: """
      ^^^..................^^^
      ^...............@......^
      ........................
      .......aA...............
      ........................
      ........................
      ~~~~~~~~~~.....~~~~~~~~~
      ~~~~~~~~~~~.....~~~~~~~~
      ........................
      ...............====.....
      ...............___=.....
      ...............___=.....
      ,,,............___=...^^
      ,,,,,..........====.^^^^
      """,
  },
  Level {
    name: "The Dyke End",
    brief: "Two pairs now, and the dog works the middle of the ewes. Take them around the end "
      + "of the wall without leaving a lamb behind.",
    allowance: 5,
    solution: [
      Whistle(0, :circle_right),
      Whistle(4, :walk_up),
      Whistle(13, :lie_down),
      Whistle(19, :walk_up),
    ],
    map: """
      ^^^.........#........^^^
      ^...........#..........^
      .....@......#...........
      ............#...........
      ............#...........
      ......ab....#...........
      ......AB....#...........
      ........................
      ........................
      ................====....
      ................___=....
      ................___=....
      ^^..............___=...^
      ^^^^............====.^^^
      """,
  },
  Level {
    name: "Two Minds",
    brief: "Walk up between them and they'll scatter. A circling dog nudges strays in toward "
      + "the middle, so gather them before you drive.",
    allowance: 5,
    solution: [
      Whistle(0, :circle_right),
      Whistle(16, :walk_up),
      Whistle(19, :circle_left),
      Whistle(27, :walk_up),
    ],
    map: """
      ^^^.......^^^.........^^
      ^......................^
      ........................
      ........................
      ......aA........Bb......
      ........................
      ........................
      ........................
      .....................@..
      ........................
      #########=___=##########
      .........=___=..........
      ^^.......=___=........^^
      ^^^^.....=====......^^^^
      """,
  },
  Level {
    name: "Deep Heather",
    brief: "Heather holds a lamb to a third of its mother's pace. Give the lambs more time, or "
      + "find a way around.",
    allowance: 5,
    solution: [
      Whistle(0, :walk_up),
      Whistle(8, :circle_right),
      Whistle(13, :circle_left),
      Whistle(20, :walk_up),
    ],
    map: """
      ^^^^^^..............^^^^
      ^^....................^^
      ........................
      @...aA..,,,.............
      ....bB.,,,,,,...........
      .......,,,,,,,..........
      ........,,,,,...........
      ........................
      ........................
      ............=___=.......
      ............=___=.......
      ............=___=.....^^
      ^^..........=====....^^^
      ^^^^..............^^^^^^
      """,
  },
  Level {
    name: "The Whole Hill",
    brief: "Three pairs, five whistles, and the light is going. Bring them all home.",
    allowance: 5,
    solution: [
      Whistle(0, :circle_left),
      Whistle(17, :circle_right),
      Whistle(23, :walk_up),
      Whistle(31, :lie_down),
    ],
    map: """
      ^^^..........^^^......^^
      ^......................^
      ........................
      .......aA......Bb.......
      ...........Cc...........
      .................,,,....
      @..^^...........,,,,,...
      ...^^............,,,....
      ........................
      ~~~~~~..........~~~~....
      ........=____=.....~~~~~
      ........=____=..........
      ........=____=........^^
      ^^......======......^^^^
      """,
  },
]
