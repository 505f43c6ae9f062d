// The ways over the bridge. A climber can follow any grip in either direction, and go round a rock.
import ./crew { Crew }
import ./grips { Hand, RobotId, crew_size }

pub type Place = rock(Int) | robot(RobotId)

// Places are numbered with the robots first, and then the rocks.
fn Place.number(self) -> Int {
  match self {
    :robot(id) => id
    :rock(rock) => crew_size + rock
  }
}

pub type Network { neighbors: List<List<Place>> }

pub fn Network.new(crew: Crew, rock_count: Int) -> Network {
  var neighbors = List.filled(crew_size + rock_count, List<Place>())
  for id in 0..crew_size {
    for hand in Hand.all {
      held: Place = match crew.robots[id].hold(hand) {
        :nothing => continue
        :rock(rock) => :rock(rock)
        :robot(other) => :robot(other)
      }

      neighbors[id].push(held)
      neighbors[held.number()].push(:robot(id))
    }
  }

  Network { neighbors }
}

// The shortest ways from everywhere to one rock.
pub type Routes { network: Network, steps: List<Int?> }

pub fn Routes.new(take network: Network, goal: Int) -> Routes {
  var steps: List<Int?> = List.filled(network.neighbors.size, none)
  var edge: List<Place> = [:rock(goal)], count = 0
  while not edge.is_empty() {
    var next_edge = List<Place>()
    for place in edge {
      if steps[place.number()] is not none { continue }
      steps[place.number()] = count
      next_edge.extend(network.neighbors[place.number()])
    }

    edge = next_edge
    count += 1
  }

  Routes { network, steps }
}

// This is none if there's no way from there.
pub fn Routes.steps_from(self, place: Place) -> Int? { @steps[place.number()] }

pub fn Routes.has_way_from(self, place: Place) -> Bool { @steps_from(place) is not none }

// The neighbors that are a step nearer the goal.
pub fn Routes.onward_from(self, place: Place) -> List<Place> {
  steps = @steps_from(place) else return []
  @network.neighbors[place.number()].filter(next => @steps_from(next) == steps - 1)
}
