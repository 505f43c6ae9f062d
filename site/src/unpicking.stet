// The bridge takes itself apart from behind, and each robot climbs out over those who are left.
import ./canyon { far_rock, near_rock }
import ./climbing
import ./crew { Crew }
import ./grips { RobotId, Roster, crew_size }
import ./hands
import ./routes { Routes }
import ./ways { Place, has_way }
import ./world { World }

// A swing can triple a load, so more robots than this are too many for a hand on the far wall.
const heaviest_swing = 40

fn is_heavy(world: World) -> Bool { world.crew.tally().linked > heaviest_swing }

// A bridge is steady once nobody in it moves this fast. It may never be, so a pause has a limit.
const steady_speed = 20.0
const longest_pause = 60

// Each robot that leaves sets the rest swaying. A heavy bridge lets that die down before it sends
// the next, or the jolts would add up to a tear.
pub fn should_pause(world: World, paused_ticks: Int) -> Bool {
  is_heavy(world) and paused_ticks < longest_pause and not world.sways_slower_than(steady_speed)
}

// The robot is in the bridge, and could still climb to the far side.
spec fn is_rescuable(world: World, id: RobotId) -> Bool {
  world.bodies[id].activity is :holding and world.has_way_across(:robot(id))
}

pub fn rescuable(world: World, routes: Routes) -> List<RobotId> {
  proved require routes.fits(world.crew)
  claim every id in 0..crew_size { result.has(id) == is_rescuable(world, id) }

  proof ways.same_ways(routes.network.robots, world.crew.robots, routes.goal)
  world.holders().filter(id => routes.has_way_from(:robot(id)))
}

spec fn has_left(before: World, after: World, id: RobotId) -> Bool {
  after.crew.robots[id].status != before.crew.robots[id].status
}

// The robot is in the bridge or climbing over it, and there's a way from there to the far rock.
spec fn can_get_across(world: World, id: RobotId) -> Bool {
  match world.bodies[id].activity {
    :holding => world.has_way_across(:robot(id))
    :climbing(foothold) => world.has_way_across(climbing.place_of(foothold))
    else => false
  }
}

spec fn is_on_shortest_route(routes: Routes, id: RobotId) -> Bool {
  ways.is_on_shortest_way(routes.network.robots, :robot(id), near_rock, far_rock)
}

// There's a route, and any that goes over this robot is longer than it has to be.
spec fn is_on_detour(routes: Routes, id: RobotId) -> Bool {
  routes.found_for(:rock(near_rock)) is some(shortest)
    and ways.is_detour(routes.network.robots, :robot(id), near_rock, far_rock, shortest)
}

// A heavy bridge holds on to both walls while the robots that aren't on its shortest routes leave.
fn can_be_spared(world: World, routes: Routes) -> List<RobotId> {
  spec has_route = routes.found_for(:rock(near_rock)) is not none
  proved require routes.fits(world.crew)
  claim every id in result { is_rescuable(world, id) }
  claim every id in result, other in 0..crew_size {
    if is_rescuable(world, other) and not result.has(other) {
      is_heavy(world) and is_on_shortest_route(routes, other) and is_on_detour(routes, id)
    }
  }

  claim every id in result, other in 0..crew_size {
    if is_heavy(world) and has_route and is_rescuable(world, other) {
      is_on_shortest_route(routes, other) or is_on_detour(routes, id)
    }
  }

  everyone = rescuable(world, routes)
  if not is_heavy(world) { return everyone }
  from_near = Routes(routes.network, near_rock)
  var off_route = List<RobotId>()
  for at, id in everyone {
    invariant every other in off_route {
      everyone.has(other) and if has_route { is_on_detour(routes, other) }
    }

    invariant every other in everyone[..at] {
      off_route.has(other) or (has_route and is_on_shortest_route(routes, other))
    }

    if not routes.leads_through(:robot(id), from_near) { off_route.push(id) }
  }

  if off_route.is_empty() { everyone } else { off_route }
}

// Sends off one of the hindmost who can be spared, and returns false if none of them can go yet.
// The one who bears least goes first, to disturb the rest least.
pub fn release_one(edit world: World, routes: Routes) -> Bool {
  proved require world.is_consistent() and routes.fits(world.crew)
  claim result or identical(world, old world)
  claim if result { world.has_climbers() }
  claim world.is_consistent()
  claim every id in 0..crew_size {
    (old world).bodies[id].activity is :holding or world.carries_on(old world, id)
  }

  claim every id in 0..crew_size {
    if has_left(old world, world, id) { Crew.volunteer(id: id) returned true }
  }

  claim world.adds_no_grips(old world)

  // Nobody is further from the far rock than the one who leaves, apart from those who keep a heavy
  // bridge's route.
  claim every id in 0..crew_size, other in 0..crew_size {
    if has_left(old world, world, id)
        and (old world).bodies[other].activity is :holding
        and routes.found_for(:robot(other)) is some(steps) {
      (routes.found_for(:robot(id)) is some(most) and steps <= most)
        or (is_heavy(old world) and is_on_shortest_route(routes, other))
    }
  }

  // Whoever leaves has a way across, and takes away nobody else's.
  claim every id in 0..crew_size {
    if can_get_across(old world, id) { can_get_across(world, id) }
  }

  claim every id in 0..crew_size {
    if has_left(old world, world, id) { can_get_across(world, id) }
  }

  // A heavy bridge isn't left to swing from the far wall while anyone else could go first.
  claim every id in 0..crew_size {
    if is_heavy(old world)
        and (old world).has_route()
        and is_rescuable(old world, id)
        and not is_on_shortest_route(routes, id) {
      world.has_route()
    }
  }

  candidates = can_be_spared(world, routes)
  most_steps = candidates.filter_map(id => routes.steps_from(:robot(id))).max() else return false
  prove every id in candidates {
    routes.found_for(:robot(id)) is some(steps) and steps <= most_steps
  } by {
    ways.same_ways(routes.network.robots, world.crew.robots, far_rock)
  }

  hindmost = candidates.filter(id => routes.steps_from(:robot(id)) == most_steps)
  for id in hindmost.sorted_by(id => load_on(world, id).ordered_bits()) {
    invariant identical(world, old world)

    if is_needed_by_climber(world, routes, id, most_steps) { continue }
    foothold = climbing.next_foothold(world, routes, id)
    if not world.crew.volunteer(id) { continue }
    world.bodies[id].activity = :climbing(foothold)
    hands.relax_open_hands(edit world)
    world.report(:volunteer, id)
    proof ways.same_ways(routes.network.robots, (old world).crew.robots, far_rock)
    proof nearer_places_keep_ways(routes, world.crew.robots, id, most_steps)
    proof shortest_routes_are_kept(routes, world.crew.robots, id)
    prove every other in 0..crew_size {
      other == id or identical(world.bodies[other].activity, (old world).bodies[other].activity)
    }

    prove can_get_across(world, id)
    prove every other in 0..crew_size {
      if other != id
          and (old world).bodies[other].activity is :holding
          and can_get_across(old world, other) {
        world.has_way_across(:robot(other))
      }
    }

    prove every other in 0..crew_size {
      if (old world).bodies[other].activity is :climbing(on) and can_get_across(old world, other) {
        world.has_way_across(climbing.place_of(on))
      }
    }

    return true
  }

  false
}

proof fn nearer_places_keep_ways(routes: Routes, after: Roster, gone: RobotId, most_steps: Int) {
  require routes.found_for(:robot(gone)) == most_steps
  require ways.keeps_grips_except(routes.network.robots, after, :robot(gone))
  claim every place: Place {
    if routes.found_for(place) is some(steps) and steps <= most_steps and place != :robot(gone) {
      has_way(after, place, routes.goal)
    }
  }

  ways.ways_outlast(routes.network.robots, after, :robot(gone), routes.goal, most_steps)
  prove every place: Place {
    if routes.found_for(place) is some(steps) and steps <= most_steps {
      ways.is_within(routes.network.robots, place, routes.goal, most_steps)
    }
  } by {
    ways.is_within_more(
      routes.network.robots,
      place,
      routes.goal,
      routes.found_for(place) else 0,
      most_steps,
    )
  }
}

proof fn shortest_routes_are_kept(routes: Routes, after: Roster, gone: RobotId) {
  require routes.goal == far_rock
  require ways.keeps_grips_except(routes.network.robots, after, :robot(gone))
  claim if is_on_detour(routes, gone) {
    has_way(after, :rock(near_rock), far_rock) and every id in 0..crew_size {
      if is_on_shortest_route(routes, id) { has_way(after, :robot(id), far_rock) }
    }
  }

  if is_on_detour(routes, gone) and routes.found_for(:rock(near_rock)) is some(shortest) {
    ways.ways_outlast_detour(
      routes.network.robots,
      after,
      :robot(gone),
      near_rock,
      far_rock,
      shortest,
    )
  }
}

fn load_on(world: World, id: RobotId) -> F64 {
  world.bodies[id].left.load.abs() + world.bodies[id].right.load.abs()
}

// A robot keeps its place while anyone is on it, or is still behind it.
fn is_needed_by_climber(world: World, routes: Routes, id: RobotId, steps: Int) -> Bool {
  claim result or every other in 0..crew_size {
    if world.bodies[other].activity is :climbing(foothold) {
      place = climbing.place_of(foothold)
      place != :robot(id) and if routes.found_for(place) is some(found) { found <= steps }
    }
  }

  world.bodies.any(body => {
    if body.activity is :climbing(foothold) {
      place = climbing.place_of(foothold)
      place == :robot(id) or (routes.steps_from(place) is some(behind) and behind > steps)
    } else {
      false
    }
  })
}
