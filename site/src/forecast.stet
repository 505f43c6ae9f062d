// Where a throw will first meet something, if nothing moves in the meantime.
import ./aim { Aim, flight_at, muzzle }
import ./canyon { gravity, river_level }
import ./flight { brushing_distance }
import ./hands { rock_reach }
import ./physics { substep_seconds }
import ./vector { Vector }
import ./world { World, tick_seconds }

pub type Landing = rock | bridge | river

// The path has a point for each tick.
pub data Forecast { path: List<Vector>, end: Vector, landing: Landing }

// The next volley's throws, from its shortest to its longest.
pub fn of_volley(world: World, aim: Aim) -> List<Forecast> {
  claim result.size == min(10, world.bodies.count(body => body.activity is :queuing))

  size = world.next_volley_size()
  List.filled_by(size, place => of_throw(world, aim.velocity(place, out_of: size)))
}

pub fn of_throw(world: World, velocity: Vector) -> Forecast {
  bridge = world.holders().map(id => world.bodies[id].position)

  // The physics adds gravity at the start of each step, which comes to half a step's head start.
  stepped = velocity + Vector { y: gravity * substep_seconds / 2.0 }

  // A robot has flown for a tick before it can meet anything.
  var path: List<Vector> = [muzzle]
  loop {
    point = flight_at(stepped, F64(path.size) * tick_seconds)
    path.push(point)
    if landing_at(world, bridge, point) is some(landing) {
      return Forecast { path, end: point, landing }
    }
  }
}

fn landing_at(world: World, bridge: [Vector], point: Vector) -> Landing? {
  if point.y > river_level { return :river }
  if world.canyon.rocks.any(rock => rock.nearest(point).gap < rock_reach) { return :rock }
  if bridge.any(robot => robot.distance_to(point) < brushing_distance) { return :bridge }
  none
}
