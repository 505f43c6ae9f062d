// The places to cross. The near lip is always at (0, 0).
import ./rock { Rock }
import ./vector { Vector, at }

pub const gravity = 600.0
pub const river_level = 400.0

// Every canyon's rocks begin with these two.
pub const near_rock = 0
pub const far_rock = 1

// The rocks run on this far, which is out of sight on any screen.
const beyond = 3000.0

pub data Canyon { far_lip: Vector, rocks: List<Rock> }

// `par` is how many volleys a good player needs to make a route.
pub table Site | title: Str   | par: Int {
  first_gap    | "First Gap"  | 5
  needle       | "The Needle" | 6
  high_road    | "High Road"  | 6
  long_drop    | "Long Drop"  | 7
  fang         | "The Fang"   | 6
}

pub fn Site.canyon(self) -> Canyon {
  match self {
    :first_gap => between_cliffs(at(400.0, 0.0))
    :needle => between_cliffs(at(570.0, 0.0), others: [Rock { outline: needle }])
    :high_road => between_cliffs(at(430.0, -110.0))
    :long_drop => between_cliffs(at(510.0, 120.0))
    :fang => between_cliffs(at(450.0, 0.0), others: [Rock { outline: fang }])
  }
}

const needle: List<Vector> = [
  at(222.0, beyond),
  at(226.0, 410.0),
  at(252.0, 300.0),
  at(250.0, 230.0),
  at(266.0, 150.0),
  at(256.0, 104.0),
  at(262.0, 76.0),
  at(300.0, 72.0),
  at(308.0, 102.0),
  at(298.0, 156.0),
  at(312.0, 250.0),
  at(310.0, 320.0),
  at(338.0, 410.0),
  at(342.0, beyond),
]

// This one hangs from a cavern's roof.
const fang: List<Vector> = [
  at(beyond, -beyond),
  at(beyond, -300.0),
  at(860.0, -236.0),
  at(690.0, -272.0),
  at(560.0, -258.0),
  at(420.0, -268.0),
  at(338.0, -228.0),
  at(316.0, -164.0),
  at(292.0, -130.0),
  at(280.0, -72.0),
  at(262.0, -50.0),
  at(246.0, -76.0),
  at(238.0, -138.0),
  at(214.0, -176.0),
  at(190.0, -244.0),
  at(100.0, -280.0),
  at(-90.0, -284.0),
  at(-250.0, -262.0),
  at(-420.0, -230.0),
  at(-beyond, -300.0),
  at(-beyond, -beyond),
]

// How far a cliff's face is cut back from its lip, at each depth below the lip.
const near_face = [
  at(0.0, 0.0),
  at(3.0, 46.0),
  at(18.0, 78.0),
  at(14.0, 150.0),
  at(34.0, 205.0),
  at(22.0, 290.0),
  at(-6.0, 350.0),
  at(-24.0, 430.0),
]

const far_face = [
  at(0.0, 0.0),
  at(6.0, 34.0),
  at(0.0, 96.0),
  at(10.0, 160.0),
  at(2.0, 232.0),
  at(16.0, 300.0),
  at(-8.0, 368.0),
  at(-26.0, 560.0),
]

fn between_cliffs(far_lip: Vector, others: [Rock] = []) -> Canyon {
  var near: List<Vector> = [at(-beyond, 0.0)]
  near.extend(near_face.map(cut => at(-cut.x, cut.y)))
  near.extend([at(0.0, beyond), at(-beyond, beyond)])

  var far: List<Vector> = [at(beyond, beyond), at(far_lip.x, beyond)]
  far.extend(far_face.reversed().map(cut => far_lip + cut))
  far.push(at(beyond, far_lip.y))

  var rocks: List<Rock> = [Rock { outline: near }, Rock { outline: far }]
  rocks.extend(others)
  Canyon { far_lip, rocks }
}
