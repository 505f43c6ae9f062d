// The player calls a robot out of the bridge, and back to the line.
import ./canyon { far_rock }
import ./grips { RobotId }
import ./hands
import ./vector { Vector }
import ./ways
import ./world { Body, World }

// The linked robot whose middle is nearest the point, unless that's out of reach.
pub fn nearest_linked(world: World, point: Vector, reach: F64) -> RobotId? {
  world.holders()
    .filter(id => world.bodies[id].position.distance_to(point) <= reach)
    .min_by(id => world.bodies[id].position.distance_to(point).ordered_bits())
}

// It leaves by the same rule as any volunteer, so this returns false if others hang by it.
pub fn send_to_line(edit world: World, id: RobotId) -> Bool {
  claim if world.has_route() { (old world).has_route() }

  if not world.crew.volunteer(id) { return false }
  proof ways.no_new_ways((old world).crew.robots, world.crew.robots, far_rock)
  world.bodies[id] = Body {}
  hands.relax_open_hands(edit world)
  true
}
