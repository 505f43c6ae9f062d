// Moves the bodies. Each grip is a stiff spring, so a bridge sags and its loads can be read off.
import ./canyon { gravity }
import ./grips { Hand, RobotId }
import ./rock { Contact }
import ./vector { Vector, at }
import ./world { World, robot_radius, tick_seconds }

// Springs this stiff are only stable in steps much shorter than a tick.
const substeps = 8
pub const substep_seconds = tick_seconds / F64(substeps)
const stiffness = 18000.0
const damping = 36.0

// A bridge loses this much of its speed each second, so that it stops swinging.
const bridge_drag = 2.2

// A load follows its spring by this share each tick, so a hand can ride out a short jolt.
const load_response = 0.12

// Two things that are further apart than this can't meet within a tick.
const contact_margin = 14.0

// Robots that overlap by more than this push no harder, or one that lands in a crowd would burst
// it.
const deepest_squeeze = 1.5

// Everything that may push or pull during one tick.
data Links {
  springs: List<Spring> = [],
  neighbors: List<(RobotId, RobotId)> = [],
  faces: List<(RobotId, Contact)> = [],
}

// A spring with no `other` robot is fixed to the rock at `spot`.
data Spring {
  id: RobotId,
  hand: Hand,
  other: RobotId?,
  spot: Vector,
  length: F64,
  tension: F64 = 0.0,
}

// A robot weighs 1, so a force is also its acceleration. `burden` counts the climbers on its back.
data Particle {
  position: Vector,
  velocity: Vector,
  drag: F64,
  burden: F64 = 0.0,
  force: Vector = Vector {},
}

pub fn advance(edit world: World) {
  claim world.crew == old world.crew and world.has_same_activities(old world)

  moving = world.ids_where(body => body.activity is :flying | :holding)
  var links = find_links(world, moving)
  var particles = world.bodies.map(body => Particle {
    position: body.position,
    velocity: body.velocity,
    drag: if body.activity is :holding { bridge_drag } else { 0.0 },
  })

  for body in world.bodies {
    if body.activity is :climbing(:robot(carrier)) { particles[carrier].burden += 1.0 }
  }

  for _ in 0..substeps {
    for edit spring in links.springs { pull(edit particles, edit spring) }
    for (a, b) in links.neighbors { push_apart(edit particles, a, b) }
    for (id, face) in links.faces { push_out(edit particles[id], face) }
    for id in moving { particles[id].move(substep_seconds) }
  }

  for id in moving {
    world.bodies[id].position = particles[id].position
    world.bodies[id].velocity = particles[id].velocity
  }

  for spring in links.springs {
    edit arm = world.bodies[spring.id].arm(spring.hand)
    arm.load += (spring.tension / gravity - arm.load) * load_response
  }
}

fn find_links(world: World, moving: [RobotId]) -> Links {
  var links = Links {}
  for id in moving {
    for hand in Hand.all {
      if spring_of(world, id, hand) is some(spring) { links.springs.push(spring) }
    }

    for rock in world.canyon.rocks {
      face = rock.nearest(world.bodies[id].position)
      if face.gap < robot_radius + contact_margin { links.faces.push((id, face)) }
    }
  }

  holders = world.holders()
  for index, a in holders {
    for b in holders[..index] {
      distance = world.bodies[a].position.distance_to(world.bodies[b].position)
      if distance < 2.0 * robot_radius + contact_margin { links.neighbors.push((a, b)) }
    }
  }

  links
}

fn spring_of(world: World, id: RobotId, hand: Hand) -> Spring? {
  other: RobotId? = match world.crew.robots[id].hold(hand) {
    :nothing => return none
    :rock(_) => none
    :robot(companion) => companion
  }

  arm = world.bodies[id].arm(hand)
  Spring { id, hand, other, spot: arm.spot, length: arm.length }
}

fn pull(edit particles: List<Particle>, edit spring: Spring) {
  var end = spring.spot, end_velocity = Vector {}
  if spring.other is some(other) {
    end = particles[other].position
    end_velocity = particles[other].velocity
  }

  span = end - particles[spring.id].position
  heading = span.direction()
  parting_speed = (end_velocity - particles[spring.id].velocity).dot(heading)
  spring.tension = stiffness * (span.length() - spring.length) + damping * parting_speed
  particles[spring.id].force += heading * spring.tension
  if spring.other is some(other) { particles[other].force -= heading * spring.tension }
}

fn push_apart(edit particles: List<Particle>, a: RobotId, b: RobotId) {
  span = particles[b].position - particles[a].position
  overlap = min(2.0 * robot_radius - span.length(), deepest_squeeze)
  if overlap <= 0.0 { return }
  heading = span.direction()
  push = contact_force(overlap, (particles[b].velocity - particles[a].velocity).dot(heading))
  particles[a].force -= heading * push
  particles[b].force += heading * push
}

fn push_out(edit particle: Particle, face: Contact) {
  overlap = robot_radius - (particle.position - face.point).dot(face.outward)
  if overlap <= 0.0 { return }
  particle.force += face.outward * contact_force(overlap, particle.velocity.dot(face.outward))
}

// A contact can push, but never pull.
fn contact_force(overlap: F64, parting_speed: F64) -> F64 {
  max(stiffness * overlap - damping * parting_speed, 0.0)
}

fn Particle.move(edit self, seconds: F64) {
  @velocity += (@force + at(0.0, gravity * (1.0 + @burden)) - @velocity * @drag) * seconds
  @position += @velocity * seconds
  @force = Vector {}
}
