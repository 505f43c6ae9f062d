// The places to cross. The near lip is always at (0, 0).
import ./rock { Rock }
import ./vector { Vector, at }

pub const gravity = 600.0
pub const river_level = 400.0

// Every canyon's rocks begin with these two.
pub const near_rock = 0
pub const far_rock = 1

// The rocks run on this far, which is out of sight on any screen.
const beyond = 3000.0

pub data Canyon { far_lip: Vector, rocks: List<Rock> }

pub table Site | title: Str {
  first_gap    | "First Gap"
}

pub fn Site.canyon(self) -> Canyon {
  match self {
    :first_gap => between_cliffs(at(400.0, 0.0))
  }
}

// How far a cliff's face is cut back from its lip, at each depth below the lip.
const near_face = [
  at(0.0, 0.0),
  at(3.0, 46.0),
  at(18.0, 78.0),
  at(14.0, 150.0),
  at(34.0, 205.0),
  at(22.0, 290.0),
  at(-6.0, 350.0),
  at(-24.0, 430.0),
]

const far_face = [
  at(0.0, 0.0),
  at(6.0, 34.0),
  at(0.0, 96.0),
  at(10.0, 160.0),
  at(2.0, 232.0),
  at(16.0, 300.0),
  at(-8.0, 368.0),
  at(-26.0, 500.0),
]

fn between_cliffs(far_lip: Vector, others: [Rock] = []) -> Canyon {
  var near: List<Vector> = [at(-beyond, 0.0)]
  near.extend(near_face.map(cut => at(-cut.x, cut.y)))
  near.extend([at(0.0, beyond), at(-beyond, beyond)])

  var far: List<Vector> = [at(beyond, beyond), at(far_lip.x, beyond)]
  far.extend(far_face.reversed().map(cut => far_lip + cut))
  far.push(at(beyond, far_lip.y))

  var rocks: List<Rock> = [Rock { outline: near }, Rock { outline: far }]
  rocks.extend(others)
  Canyon { far_lip, rocks }
}
