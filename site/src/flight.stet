// What becomes of a robot in the air. It grabs hold, bounces, rolls, gets across or falls.
import ./canyon { river_level }
import ./grips { Hand, RobotId, crew_size }
import ./hands { Handhold, companion_reach }
import ./vector { Vector, up }
import ./world { Body, World, robot_radius }

// Passing this near a companion is brushing it.
pub const brushing_distance = 43.0

// A robot that lands on top of the bridge rolls toward the far side, for up to this many ticks.
const longest_roll = 110
const rolling_distance = 2.0 * robot_radius + 5.0
const rolling_speed = 120.0
const traction = 0.6

// The bridge soaks up this much of a landing's speed, and gives back a share of the rest. That goes
// straight up, so a slope that faces the launcher is a ramp and not a wall.
const soft_landing = 300.0
const springiness = 0.8

// Where a flyer meets the bridge. `outward` takes in all who are near, to smooth over the bumps.
data Meeting { nearest: RobotId, distance: F64, outward: Vector }

pub fn advance(edit world: World) {
  proved require world.is_consistent()
  claim world.is_consistent()
  claim every id in 0..crew_size {
    (old world).bodies[id].activity is :flying or world.carries_on(old world, id)
  }

  claim every id in 0..crew_size {
    if (old world).is_above_far_ledge(id) and world.bodies[id].activity is :holding {
      (old world).bodies[id].activity is :holding
    }
  }

  // No landing hides a load from the hand that bears it.
  claim every id in 0..crew_size, hand: Hand {
    (old world).bodies[id].activity is :flying
      or world.is_overloaded(id, hand) == (old world).is_overloaded(id, hand)
  }

  for id in world.flyers() {
    if world.bodies[id].position.y > river_level {
      world.fall(id)
    } else if world.is_above_far_ledge(id) {
      if meets_ledge_or_bridge(world, id) { world.arrive(id) }
    } else if not catch_rock(edit world, id) and find_meeting(world, id) is some(meeting) {
      meet_bridge(edit world, id, meeting)
    }
  }
}

fn meets_ledge_or_bridge(world: World, id: RobotId) -> Bool {
  world.canyon.far_lip.y - world.bodies[id].position.y < hands.rock_reach
    or (find_meeting(world, id) is some(meeting) and meeting.distance < brushing_distance)
}

fn catch_rock(edit world: World, id: RobotId) -> Bool {
  if world.is_dazed(id) { return false }
  handhold = hands.rock_in_reach(world, id) else return false
  world.bodies[id].velocity *= 0.2
  catch_hold(edit world, id, handhold)
  true
}

fn catch_hold(edit world: World, id: RobotId, handhold: Handhold) {
  hands.grab(edit world, id, :left, handhold)
  world.report(:grab, id)
}

fn find_meeting(world: World, id: RobotId) -> Meeting? {
  var nearest: RobotId? = none, least = companion_reach, outward = Vector {}
  for other in world.holders() {
    offset = world.bodies[id].position - world.bodies[other].position
    distance = offset.length()
    if distance < companion_reach { outward += offset.direction() * (companion_reach - distance) }
    if distance < least {
      nearest = other
      least = distance
    }
  }

  Meeting { nearest: try nearest, distance: least, outward: outward.direction() }
}

fn meet_bridge(edit world: World, id: RobotId, meeting: Meeting) {
  companion = meeting.nearest
  closing = world.bodies[id].velocity - world.bodies[companion].velocity
  if wants_to_grab(world.bodies[id], meeting) and not world.is_dazed(id) {
    push(edit world, id, companion, closing * -0.5)
    point = world.bodies[companion].position
    return catch_hold(edit world, id, Handhold { hold: :robot(companion), point })
  }

  if meeting.distance < brushing_distance { world.bodies[id].rolled += 1 }
  if meeting.distance < rolling_distance { bounce(edit world, id, meeting, closing) }
}

fn wants_to_grab(body: Body, meeting: Meeting) -> Bool {
  if meeting.distance < brushing_distance {
    return body.rolled >= longest_roll or not is_on_top(body.position, meeting.outward)
  }

  // One that's rolling off the end stretches for it, further than it would for a brush.
  body.rolled > 0 and body.velocity.y > 0.0 and body.velocity.dot(meeting.outward) > 0.0
}

// Down in the canyon, only a gentle slope counts as the top. Above the ledge nearly any slope does,
// or each volley would heap up toward the launcher and bury it.
fn is_on_top(position: Vector, outward: Vector) -> Bool {
  depth = ((position.y + 30.0) / 70.0).clamp(0.0, 1.0)
  outward.dot(up) > 0.05 + 0.7 * depth
}

fn bounce(edit world: World, id: RobotId, meeting: Meeting, closing: Vector) {
  impact = -closing.dot(meeting.outward)
  if impact <= 0.0 { return }
  onward = Vector { x: -meeting.outward.y, y: meeting.outward.x }
  rebound = max(impact - soft_landing, 0.0) * springiness
  drive = (rolling_speed - closing.dot(onward)) * traction
  push(edit world, id, meeting.nearest, meeting.outward * impact + onward * drive + up * rebound)
  if rebound > 0.0 { world.report(:bounce, id) }
}

// Whatever velocity the flyer gains, the companion that it met gains the other way.
fn push(edit world: World, id: RobotId, companion: RobotId, change: Vector) {
  world.bodies[id].velocity += change
  world.bodies[companion].velocity -= change
}
