// How far the bridge is from being a route. Each side of the gap is a cliff, together with the
// linked robots that have a way to it.
import ./canyon { far_rock, near_rock }
import ./grips { RockId }
import ./vector { Vector }
import ./world { World }

// The two ends of the shortest straight line from one side to the other.
pub data Gap { near: Vector, far: Vector }

pub fn Gap.width(self) -> F64 { @near.distance_to(@far) }

pub fn of(world: World) -> Gap {
  near_side = side(world, near_rock, lip: Vector {})
  far_side = side(world, far_rock, lip: world.canyon.far_lip)
  var lines = List<Gap>()
  for near in near_side {
    lines.push(Gap { near, far: world.canyon.rocks[far_rock].nearest(near).point })
    for far in far_side { lines.push(Gap { near, far }) }
  }

  for far in far_side {
    lines.push(Gap { near: world.canyon.rocks[near_rock].nearest(far).point, far })
  }

  lines.min_by(line => line.width().ordered_bits()) else panic("each side has a lip")
}

fn side(world: World, cliff: RockId, lip: Vector) -> List<Vector> {
  routes = world.routes_to(cliff)
  linked = world.holders().filter(id => routes.has_way_from(:robot(id)))
  linked.map(id => world.bodies[id].position) + [lip]
}
