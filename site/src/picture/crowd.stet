// All hundred robots, each drawn according to what it's doing.
import browser
import ../canyon { river_level }
import ../crew { grip_limit }
import ../grips { Hand, RobotId, crew_size }
import ../vector { Vector, at, up }
import ../world { World, robot_radius, tick_seconds }
import ./pen as draw { Pen }
import ./robot { Mood, Pose }

// Those on either ledge stand on each other's shoulders, a little way back from the viewer.
const pyramid_base = 14
const pyramid_size = 0.78
const pyramid_spacing = 17.0

// `seconds` is the page's own clock, which keeps the robots fidgeting while the game is at rest.
pub fn paint(pen: Pen, world: World, seconds: F64) {
  for place, id in world.ids_where(body => body.activity is :queuing) {
    offset = pyramid_slot(place)
    position = at(-112.0 - offset.x, offset.y)
    robot.paint(pen, Pose {
      position,
      status: :waiting,
      mood: idle_mood(id, seconds),
      size: pyramid_size,
    })
  }

  paint_bridge(pen, world, seconds)
  for id, body in world.bodies {
    match body.activity {
      :flying => robot.paint(pen, flying_pose(world, id))
      :climbing(_) => robot.paint(pen, climbing_pose(world, id))
      :arrived(place, tick) =>
        robot.paint(pen, arrived_pose(world, id, place, age_of(world, tick), seconds))
      :queuing | :holding | :afloat(_) => continue
    }
  }
}

// These are drawn apart from the rest, so that they can go behind whatever else is at the river.
pub fn paint_fallen(pen: Pen, world: World, seconds: F64) {
  for id, body in world.bodies {
    if body.activity is :afloat(tick) {
      paint_swimmer(pen, world, id, age_of(world, tick), seconds)
    }
  }
}

fn age_of(world: World, tick: Int) -> F64 { F64(world.tick - tick) * tick_seconds }

// The rows fill from the ground up, and each from the side that's nearest the canyon.
fn pyramid_slot(place: Int) -> Vector {
  var row = 0, column = place
  while column >= pyramid_base - row {
    column -= pyramid_base - row
    row += 1
  }

  // The hundredth robot has the top row to itself, so it stands in the middle.
  if place == crew_size - 1 { column = 1 }
  at((F64(column) + F64(row) / 2.0) * pyramid_spacing, -9.0 - F64(row) * 15.0)
}

fn idle_mood(id: RobotId, seconds: F64) -> Mood {
  if (seconds + F64(id) * 1.37).floor_mod(4.3) < 0.13 { :blinking } else { :calm }
}

fn paint_bridge(pen: Pen, world: World, seconds: F64) {
  holders = world.holders()
  var hands = List<(Vector, F64)>()
  for id in holders {
    for hand in Hand.all {
      end = grip_point(world, id, hand) else continue
      load = world.bodies[id].arm(hand).load
      robot.paint_arm(pen, world.bodies[id].position, end, load)
      hands.push((end, load))
    }
  }

  for id in holders { robot.paint(pen, holding_pose(world, id, seconds)) }
  for (end, load) in hands { robot.paint_hand(pen, end, load) }
}

// A hand takes a companion by the rim.
pub fn grip_point(world: World, id: RobotId, hand: Hand) -> Vector? {
  end = try world.hand_position(id, hand)
  if world.crew.robots[id].hold(hand) is :rock(_) { return end }
  end.moved_toward(world.bodies[id].position, robot_radius)
}

fn holding_pose(world: World, id: RobotId, seconds: F64) -> Pose {
  body = world.bodies[id]
  is_straining = max(body.left.load, body.right.load) > grip_limit * 0.4
  mood = if is_straining { Mood.straining } else { idle_mood(id, seconds) }
  shake = if is_straining { 0.12 * (seconds * 38.0 + F64(id)).sin() } else { 0.0 }
  Pose { position: body.position, status: :linked, mood, tilt: 0.3 * F64(id * 7).sin() + shake }
}

fn flying_pose(world: World, id: RobotId) -> Pose {
  body = world.bodies[id]
  mood = if body.velocity.y > 330.0 { Mood.startled } else { Mood.happy }
  Pose { position: body.position, status: :waiting, mood, tilt: body.position.x / 30.0 }
}

fn climbing_pose(world: World, id: RobotId) -> Pose {
  gait = (F64(world.tick) * 0.45 + F64(id)).sin()
  position = world.bodies[id].position + up * 3.0 * gait.abs()
  Pose { position, status: :waiting, mood: :happy, tilt: 0.2 + 0.25 * gait, size: 0.9 }
}

// A new arrival leaps to its place in the pyramid, and then bobs with the rest.
fn arrived_pose(world: World, id: RobotId, place: Int, age: F64, seconds: F64) -> Pose {
  start = world.bodies[id].position
  slot = world.canyon.far_lip + at(92.0, 0.0) + pyramid_slot(place)
  share = min(age / 0.7, 1.0)
  leap = 200.0 * share * (1.0 - share)
  bob = 2.5 * max((seconds * 5.0 - slot.x / 40.0).sin(), 0.0)
  position = start + (slot - start) * share + up * (leap + bob)
  Pose { position, status: :across, mood: :happy, size: 1.0 + (pyramid_size - 1.0) * share }
}

// The fallen come to no harm. Each pops up in a life ring, and drifts to a spot of its own.
fn paint_swimmer(pen: Pen, world: World, id: RobotId, age: F64, seconds: F64) {
  start = world.bodies[id].position.x
  spot = 45.0 + (world.canyon.far_lip.x - 90.0) * (F64(id) * 0.618).floor_mod(1.0)
  x = start + (spot - start) * min(age / 2.0, 1.0)
  sway = (seconds * 2.0 + F64(id)).sin()
  position = at(x, river_level - 8.0 + F64(id % 4) * 7.0 + 1.5 * sway)
  robot.paint(pen, Pose {
    position,
    status: :fallen,
    mood: idle_mood(id, seconds),
    tilt: 0.2 * sway,
    size: pyramid_size,
  })

  draw.line(pen, [position + at(-8.0, 6.5), position + at(8.0, 6.5)], 6.0, "#ff7d6b")
  draw.line(pen, [position + at(-1.0, 6.5), position + at(1.0, 6.5)], 5.5, "#fff3e6")
}
