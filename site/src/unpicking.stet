// The bridge takes itself apart from behind, and each robot climbs out over those who are left.
import ./climbing
import ./crew { Crew }
import ./grips { RobotId, crew_size }
import ./hands
import ./routes { Routes }
import ./ways
import ./world { World }

// The robots of the bridge that could still climb to the far side.
pub fn rescuable(world: World, routes: Routes) -> List<RobotId> {
  proved require routes.fits(world.crew)
  claim every id in 0..crew_size {
    result.has(id) == (world.bodies[id].activity is :holding and world.has_way_across(:robot(id)))
  }

  proof ways.same_ways(routes.network.robots, world.crew.robots, routes.goal)
  world.holders().filter(id => routes.has_way_from(:robot(id)))
}

// Sends off one of the hindmost, and returns false if none of them can go yet. Nobody's shortest
// way leads through those, and the one who bears least goes first, to disturb the rest least.
pub fn release_one(edit world: World, routes: Routes) -> Bool {
  proved require world.is_consistent() and routes.fits(world.crew)
  claim result or identical(world, old world)
  claim if result { world.has_climbers() }
  claim world.is_consistent()
  claim every id in 0..crew_size {
    (old world).bodies[id].activity is :holding or world.carries_on(old world, id)
  }

  claim every id in 0..crew_size {
    if world.crew.robots[id].status != (old world).crew.robots[id].status {
      Crew.volunteer(id: id) returned true
    }
  }

  claim world.adds_no_grips(old world)

  candidates = rescuable(world, routes)
  most_steps = candidates.filter_map(id => routes.steps_from(:robot(id))).max() else return false
  hindmost = candidates.filter(id => routes.steps_from(:robot(id)) == most_steps)
  for id in hindmost.sorted_by(id => load_on(world, id).ordered_bits()) {
    if is_needed_by_climber(world, routes, id, most_steps) { continue }
    foothold = climbing.next_foothold(world, routes, id)
    if not world.crew.volunteer(id) { continue }
    world.bodies[id].activity = :climbing(foothold)
    hands.relax_open_hands(edit world)
    world.report(:volunteer, id)
    return true
  }

  false
}

fn load_on(world: World, id: RobotId) -> F64 {
  world.bodies[id].left.load.abs() + world.bodies[id].right.load.abs()
}

// A robot keeps its place while anyone is on it, or is still behind it.
fn is_needed_by_climber(world: World, routes: Routes, id: RobotId, steps: Int) -> Bool {
  world.bodies.any(body => {
    if body.activity is :climbing(foothold) {
      place = climbing.place_of(foothold)
      place == :robot(id) or (routes.steps_from(place) is some(behind) and behind > steps)
    } else {
      false
    }
  })
}
