// Loose robots make their way over the bridge, one handhold at a time.
import ./canyon { far_rock, near_rock }
import ./grips { RobotId, crew_size }
import ./routes { Routes }
import ./vector { Vector, at, up }
import ./ways { Place, have_same_grips }
import ./world { Foothold, World, robot_radius, tick_seconds }

const stride = 230.0 * tick_seconds

// A climber rides this far above the middle of the robot that it's on.
const shoulder_height = 15.0

// This is where the line ends, behind the launcher.
const head_of_line = at(-96.0, -robot_radius)

pub fn place_of(foothold: Foothold) -> Place {
  match foothold {
    :robot(id) => :robot(id)
    :rock(rock, _) => :rock(rock)
  }
}

pub fn leave_line(edit world: World, id: RobotId) {
  world.bodies[id].position = head_of_line
  world.bodies[id].activity = :climbing(rock_foothold(world, near_rock, head_of_line))
}

pub fn advance(edit world: World, routes: Routes) {
  proved require world.is_consistent()
  claim world.is_consistent()
  claim have_same_grips(world.crew.robots, (old world).crew.robots)
  claim every id in 0..crew_size {
    (old world).bodies[id].activity is :climbing(_) or world.carries_on(old world, id)
  }

  claim every id in 0..crew_size {
    world.bodies[id].activity is not :holding or (old world).bodies[id].activity is :holding
  }

  for id in world.climbers() {
    :climbing(foothold) = world.bodies[id].activity else continue
    if not routes.has_way_from(place_of(foothold)) {
      give_up(edit world, id, foothold)
      continue
    }

    match foothold {
      :robot(carrier) => climb_robot(edit world, routes, id, carrier)
      :rock(rock, along) => climb_rock(edit world, routes, id, rock, along)
    }
  }
}

// With no way on, a robot that's still on the near ledge gets back in line. Any other is on its
// own, and will grab whatever it brushes.
fn give_up(edit world: World, id: RobotId, foothold: Foothold) {
  position = world.bodies[id].position
  if foothold is :rock(rock, _) and rock == near_rock and position.y < 0.0 {
    world.bodies[id].activity = :queuing
  } else {
    world.throw(id, position, Vector {})
  }
}

fn climb_robot(edit world: World, routes: Routes, id: RobotId, carrier: RobotId) {
  proved require world.is_consistent() and world.bodies[id].activity is :climbing(_)
  claim world.is_consistent() and world.changes_only(old world, id)

  world.bodies[id].position += world.bodies[carrier].velocity * tick_seconds
  goal = world.bodies[carrier].position + up * shoulder_height
  world.bodies[id].position = world.bodies[id].position.moved_toward(goal, stride)
  if world.bodies[id].position.distance_to(goal) > robot_radius { return }
  world.bodies[id].activity = :climbing(next_foothold(world, routes, carrier))
}

// Of the ways that are equally short, a climber takes the highest, which keeps it on top.
pub fn next_foothold(world: World, routes: Routes, from: RobotId) -> Foothold {
  claim routes.found_for(:robot(from)) is some(steps)
    and routes.found_for(place_of(result)) == steps - 1

  next = routes.onward_from(:robot(from)).min_by(place => height_order(world, place))
    else panic("a robot that has a way across has a next step")
  match next {
    :robot(id) => :robot(id)
    :rock(rock) => rock_foothold(world, rock, world.bodies[from].position)
  }
}

fn height_order(world: World, place: Place) -> u64 {
  if place is :robot(id) { world.bodies[id].position.y.ordered_bits() } else { 0 }
}

fn rock_foothold(world: World, rock: Int, position: Vector) -> Foothold {
  :rock(rock, along: world.canyon.rocks[rock].nearest(position).along)
}

fn climb_rock(edit world: World, routes: Routes, id: RobotId, rock: Int, along: F64) {
  proved require world.is_consistent() and world.bodies[id].activity is :climbing(_)
  claim world.is_consistent() and world.changes_only(old world, id)

  face = world.canyon.rocks[rock]
  anchor = nearest_anchor(world, routes, id, rock)
  exit = if anchor is some(other) {
    world.bodies[other].position
  } else {
    world.canyon.far_lip + at(24.0, 0.0)
  }

  remaining = face.nearest(exit).along - along
  next = along + remaining.clamp(-stride, stride)

  // The body hurries a little, to make up for going the long way round each corner.
  goal = face.point_at(next, height: robot_radius)
  world.bodies[id].position = world.bodies[id].position.moved_toward(goal, 1.5 * stride)
  world.bodies[id].activity = :climbing(:rock(rock, along: next))
  if remaining.abs() > stride { return }
  if anchor is some(other) {
    world.bodies[id].activity = :climbing(:robot(other))
  } else if rock == far_rock {
    world.arrive(id)
  }
}

// The robot to leave this rock by. There's none on the far rock, which is the end of the way.
fn nearest_anchor(world: World, routes: Routes, id: RobotId, rock: Int) -> RobotId? {
  anchors = routes.onward_from(:rock(rock))
    .filter_map(place => if place is :robot(other) { some(other) } else { none })
  anchors.min_by(
    other => world.bodies[other].position.distance_to(world.bodies[id].position).ordered_bits()
  )
}
