// How the hands of the bridge take hold, haul in and give way.
import ./chains { is_connected }
import ./crew { Loads, grip_limit }
import ./grips { Hand, Hold, RobotId, crew_size }
import ./vector { Vector }
import ./world { Activity, Arm, World }

// A free hand finds a companion this far away, or rock at the shorter distance.
pub const companion_reach = 54.0
pub const rock_reach = 30.0

// An arm hauls in to these lengths, by stretching no more than this at a time.
const companion_arm = 34.0
const rock_arm = 17.0
const easy_stretch = 0.3

// A robot that loses a grip can't grab again for this many ticks.
const daze_ticks = 18

// Something that a hand could take hold of, and the point that it would reach for.
pub data Handhold { hold: Hold, point: Vector }

pub fn grab(edit world: World, id: RobotId, hand: Hand, handhold: Handhold) {
  claim if (old world).is_consistent() { world.is_consistent() }
  claim world.changes_only(old world, id)
  claim world.carries_on(old world, id) or world.bodies[id].activity is :holding
  claim every other in 0..crew_size {
    other == id or identical(world.bodies[other], (old world).bodies[other])
  }

  if not world.crew.grab(id, hand, handhold.hold) { return }
  edit body = world.bodies[id]
  body.activity = :holding
  body.arm(hand) = Arm { length: body.position.distance_to(handhold.point), spot: handhold.point }
}

// Gives each hand of the bridge its turn.
pub fn advance(edit world: World) {
  proved require world.is_consistent()
  claim world.is_consistent()
  claim every id in 0..crew_size {
    (old world).bodies[id].activity is :holding or world.carries_on(old world, id)
  }

  claim every id in 0..crew_size, hand: Hand {
    if (old world).is_overloaded(id, hand) {
      world.crew.robots[id].hold(hand) == :nothing and world.is_dazed(id)
    }
  }

  claim every id in 0..crew_size {
    if (old world).bodies[id].activity is :holding {
      world.bodies[id].activity
        == if is_connected((old world).sound_grips(), id) { Activity.holding } else { :flying }
    }
  }

  release_overloaded(edit world)
  holders = world.holders()
  spec released = world
  for id in holders {
    invariant world.is_consistent() and world.has_same_activities(released)

    for hand in Hand.all {
      invariant world.is_consistent() and world.has_same_activities(released)

      match world.crew.robots[id].hold(hand) {
        :nothing => reach_out(edit world, id, hand, holders)
        :rock(_) => haul_in(edit world, id, hand, rock_arm)
        :robot(_) => haul_in(edit world, id, hand, companion_arm)
      }
    }
  }
}

// An arm only moves toward its resting length while that's easy, so hauling never tears a grip.
fn haul_in(edit world: World, id: RobotId, hand: Hand, resting_length: F64) {
  span = world.bodies[id].position.distance_to(world.hand_position(id, hand) else return)
  edit arm = world.bodies[id].arm(hand)
  arm.length =
    resting_length.clamp(min(arm.length, span - easy_stretch), max(arm.length, span + easy_stretch))
}

fn reach_out(edit world: World, id: RobotId, hand: Hand, holders: [RobotId]) {
  if world.is_dazed(id) { return }
  handhold = rock_in_reach(world, id) else companion_in_reach(world, id, holders) else return
  grab(edit world, id, hand, handhold)
}

// A robot puts only one hand on each rock, which leaves the other for a companion.
pub fn rock_in_reach(world: World, id: RobotId) -> Handhold? {
  for index, rock in world.canyon.rocks {
    if world.crew.robots[id].holds(:rock(index)) { continue }
    face = rock.nearest(world.bodies[id].position)
    if face.gap < rock_reach { return Handhold { hold: :rock(index), point: face.point } }
  }

  none
}

// The nearest one that isn't joined to this robot already.
fn companion_in_reach(world: World, id: RobotId, holders: [RobotId]) -> Handhold? {
  var nearest: Handhold? = none, least = companion_reach
  for other in holders {
    point = world.bodies[other].position
    distance = point.distance_to(world.bodies[id].position)
    if distance >= least or other == id { continue }
    if world.crew.robots[id].holds(:robot(other)) { continue }
    if world.crew.robots[other].holds(:robot(id)) { continue }
    nearest = Handhold { hold: :robot(other), point }
    least = distance
  }

  nearest
}

fn release_overloaded(edit world: World) {
  proved require world.is_consistent()
  claim world.is_consistent()
  claim every id in 0..crew_size {
    (old world).bodies[id].activity is :holding or world.carries_on(old world, id)
  }

  claim every id in 0..crew_size, hand: Hand {
    if (old world).is_overloaded(id, hand) {
      world.crew.robots[id].hold(hand) == :nothing and world.is_dazed(id)
    }
  }

  claim every id in 0..crew_size {
    if (old world).bodies[id].activity is :holding {
      world.bodies[id].activity
        == if is_connected((old world).sound_grips(), id) { Activity.holding } else { :flying }
    }
  }

  torn = world.ids_where(body => body.left.load > grip_limit or body.right.load > grip_limit)
  if torn.is_empty() { return }
  loads = world.bodies.map(body => Loads { left: body.left.load, right: body.right.load })
  world.crew.release_overloaded(loads)
  for id in torn {
    world.bodies[id].dazed_until = world.tick + daze_ticks
    world.report(:snap, id)
  }

  spec released = world
  holders = world.holders()
  for at, id in holders {
    invariant world.crew == released.crew
    invariant every other in 0..crew_size {
      is_loose = holders[..at].has(other) and world.crew.robots[other].status != :linked
      identical(
        world.bodies[other].activity,
        if is_loose { Activity.flying } else { released.bodies[other].activity },
      )
    }

    if world.crew.robots[id].status != :linked {
      world.bodies[id].activity = :flying
      world.bodies[id].dazed_until = world.tick + daze_ticks
    }
  }

  relax_open_hands(edit world)
}

// A hand that holds nothing bears nothing.
pub fn relax_open_hands(edit world: World) {
  claim world.crew == old world.crew and world.has_same_activities(old world)

  for id, robot in world.crew.robots {
    for hand in Hand.all {
      if robot.hold(hand) == :nothing { world.bodies[id].arm(hand) = Arm {} }
    }
  }
}
