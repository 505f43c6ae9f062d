// Small arrangements of robots, for the tests of several modules.
import ../canyon { Site }
import ../flight
import ../grips { RobotId }
import ../hands
import ../physics
import ../vector { Vector, at }
import ../world { World }

pub fn empty_canyon() -> World { World(Site.first_gap.canyon()) }

pub fn run(edit world: World, ticks: Int) {
  for _ in 0..ticks {
    physics.advance(edit world)
    flight.advance(edit world)
    hands.advance(edit world)
    world.tick += 1
  }
}

// Pins a robot in mid-air, by both hands, as if to a rock of this number.
pub fn pin(edit world: World, id: RobotId, position: Vector, rock: Int = 0) {
  world.throw(id, position, Vector {})
  hands.grab(edit world, id, :left, hands.Handhold {
    hold: :rock(rock),
    point: position + at(-12.0, -12.0),
  })

  hands.grab(edit world, id, :right, hands.Handhold {
    hold: :rock(rock),
    point: position + at(12.0, -12.0),
  })
}

// Has a robot hold a companion with its left hand.
pub fn hang(edit world: World, id: RobotId, position: Vector, from: RobotId) {
  world.throw(id, position, Vector {})
  handhold = hands.Handhold { hold: :robot(from), point: world.bodies[from].position }
  hands.grab(edit world, id, :left, handhold)
}

// A single file of robots 0 to 11, from the near wall to the far one.
pub fn short_cut() -> World {
  var world = empty_canyon()
  pin(edit world, 0, at(10.0, 100.0))
  for id in 1..12 {
    hang(edit world, id, at(10.0 + 34.0 * F64(id), 100.0), from: id - 1)
  }

  hands.grab(edit world, 11, :right, hands.Handhold { hold: :rock(1), point: at(400.0, 100.0) })
  world
}
