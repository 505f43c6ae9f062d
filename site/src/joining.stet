// Closes the last gap. When two parts of the bridge meet, everyone there may have both hands full,
// so one of them gives up a grip that can be spared.
import ./crew { Crew }
import ./grips { Hand, RobotId, crew_size }
import ./hands { Handhold }
import ./routes { Network, Routes }
import ./ways { Place }
import ./world { World }

const joining_reach = 46.0

// Places are in the same part if a climber could get from one to the other.
data Parts { routes: List<Routes> }

fn Parts.new(crew: Crew, rock_count: Int) -> Parts {
  var routes = List<Routes>()
  for rock in 0..rock_count {
    if routes.any(found => found.has_way_from(:rock(rock))) { continue }
    routes.push(Routes(Network(crew, rock_count), rock))
  }

  Parts { routes }
}

fn Parts.of(self, place: Place) -> Int? { @routes.find_where(found => found.has_way_from(place)) }

pub fn advance(edit world: World) {
  proved require world.is_consistent()
  claim world.is_consistent() and world.has_same_activities(old world)
  claim every id in 0..crew_size {
    if (old world).is_dazed(id) { world.carries_on(old world, id) }
  }

  parts = Parts(world.crew, world.canyon.rocks.size)
  if parts.routes.size == 1 { return }
  holders = world.holders()
  for id in holders {
    if world.is_dazed(id) { continue }
    handhold = other_part_in_reach(world, parts, id, holders) else continue
    for hand in Hand.all.sorted_by(hand => world.bodies[id].arm(hand).load.abs().ordered_bits()) {
      if switch_grip(edit world, id, hand, handhold, parts) { return }
    }
  }
}

fn other_part_in_reach(world: World, parts: Parts, id: RobotId, holders: [RobotId]) -> Handhold? {
  own = parts.of(:robot(id))
  if hands.rock_in_reach(world, id) is some(handhold) and handhold.hold is :rock(rock) {
    if parts.of(:rock(rock)) != own { return handhold }
  }

  other = try holders.first_where(other => {
    world.bodies[id].position.distance_to(world.bodies[other].position) < joining_reach
      and parts.of(:robot(other)) != own
  })

  Handhold { hold: :robot(other), point: world.bodies[other].position }
}

// A switch is only made if it closes one gap without opening another.
fn switch_grip(
  edit world: World,
  id: RobotId,
  hand: Hand,
  handhold: Handhold,
  parts: Parts,
) -> Bool {
  var crew = copy world.crew
  if not crew.let_go(id, hand) { return false }
  if Parts(crew, world.canyon.rocks.size).routes.size > parts.routes.size { return false }
  world.crew = crew
  hands.grab(edit world, id, hand, handhold)
  world.report(:grab, id)
  true
}
