// A search for the shortest ways over the bridge, which is proved to find just the ways there are.
import ./canyon { far_rock }
import ./crew { Crew }
import ./grips { Hold, RobotId, RockId, Roster, crew_size }
import ./ways {
  Place, are_neighbors, has_way, have_same_grips, hold_on, is_distance, is_holding, is_within,
}

// Places are numbered with the robots first, and then the rocks.
fn number_of(place: Place) -> Int {
  match place {
    :robot(id) => id
    :rock(rock) => crew_size + rock
  }
}

pub type Network { neighbors: List<List<Place>>, pub readonly robots: ProofOnly<Roster> }
  claim every a: Place, b: Place { is_listed(@neighbors, a, b) == are_neighbors(@robots, a, b) }

spec fn is_listed(neighbors: [List<Place>], a: Place, b: Place) -> Bool {
  number_of(a) < neighbors.size and neighbors[number_of(a)].has(b)
}

pub fn Network.new(crew: Crew, rock_count: Int) -> Network {
  claim result.robots == crew.robots

  var neighbors = List.filled(crew_size + rock_count, List<Place>())
  for id in 0..crew_size {
    invariant every a: Place, b: Place {
      is_listed(neighbors, a, b)
        == ((is_holding(crew.robots, a, b) and number_of(a) < id)
          or (is_holding(crew.robots, b, a) and number_of(b) < id))
    }

    add_grip(edit neighbors, id, crew.robots[id].left)
    add_grip(edit neighbors, id, crew.robots[id].right)
  }

  Network { neighbors, robots: proof_only(crew.robots) }
}

fn add_grip(edit neighbors: List<List<Place>>, id: RobotId, hold: Hold) {
  claim every a: Place, b: Place {
    is_listed(neighbors, a, b)
      == (is_listed(old neighbors, a, b)
        or (a == :robot(id) and hold_on(b) == hold)
        or (b == :robot(id) and hold_on(a) == hold))
  }

  held: Place = match hold {
    :nothing => return
    :rock(rock) => :rock(rock)
    :robot(other) => :robot(other)
  }

  neighbors[id].push(held)
  neighbors[number_of(held)].push(:robot(id))
}

// The shortest ways from everywhere to one rock.
pub type Routes { pub readonly network: Network, pub readonly goal: RockId, steps: List<Int?> }
  claim @steps.size == @network.neighbors.size
  claim are_distances(@network.robots, @goal, @steps)
  claim every place: Place {
    is_marked(@steps, place) == has_way(@network.robots, place, @goal)
  }

spec fn is_marked(steps: [Int?], place: Place) -> Bool {
  number_of(place) < steps.size and steps[number_of(place)] is not none
}

spec fn are_distances(robots: Roster, goal: RockId, steps: [Int?]) -> Bool {
  every place: Place {
    if number_of(place) < steps.size and steps[number_of(place)] is some(count) {
      is_distance(robots, place, goal, count)
    }
  }
}

pub fn Routes.new(take network: Network, goal: RockId) -> Routes {
  claim result.network.robots == network.robots and result.goal == goal

  spec robots = network.robots
  var steps: List<Int?> = List.filled(network.neighbors.size, none)
  var edge: List<Place> = [:rock(goal)], count = 0
  while not edge.is_empty() {
    invariant every place: Place {
      is_marked(steps, place) == is_within(robots, place, goal, count - 1)
    }

    invariant every place: Place {
      is_within(robots, place, goal, count) == (is_marked(steps, place) or edge.has(place))
    }

    edge = mark_edge(network, edit steps, edge, count)
    count += 1
  }

  proof ways.ways_end(robots, goal, count - 1)
  Routes { network, goal, steps }
}

// Marks the places of the edge that are new, and returns their neighbors.
fn mark_edge(network: Network, edit steps: List<Int?>, edge: [Place], count: Int) -> List<Place> {
  claim steps.size == old steps.size
  claim every place: Place {
    is_marked(steps, place) == (is_marked(old steps, place) or edge.has(place))
  }

  claim every place: Place {
    if is_marked(steps, place) {
      steps[number_of(place)]
        == if is_marked(old steps, place) { (old steps)[number_of(place)] } else { some(count) }
    }
  }

  claim every next: Place {
    result.has(next) == any place in edge {
      not is_marked(old steps, place) and are_neighbors(network.robots, place, next)
    }
  }

  var next_edge = List<Place>()
  for at, place in edge {
    invariant every other: Place {
      is_marked(steps, other) == (is_marked(old steps, other) or edge[..at].has(other))
    }

    invariant every next: Place {
      next_edge.has(next) == any other in edge[..at] {
        not is_marked(old steps, other) and are_neighbors(network.robots, other, next)
      }
    }

    if steps[number_of(place)] is not none { continue }
    steps[number_of(place)] = count
    next_edge.extend(network.neighbors[number_of(place)])
  }

  next_edge
}

// These are the ways to the far rock, over the grips that the crew has now.
pub spec fn Routes.fits(self, crew: Crew) -> Bool {
  @goal == far_rock and have_same_grips(@network.robots, crew.robots)
}

// What the search found for a place, in a form that claims can use.
pub spec fn Routes.found_for(self, place: Place) -> Int? {
  claim (result is not none) == has_way(@network.robots, place, @goal)
  claim if result is some(steps) { is_distance(@network.robots, place, @goal, steps) }

  if is_marked(@steps, place) { @steps[number_of(place)] } else { none }
}

// This is none if there's no way from there.
pub fn Routes.steps_from(self, place: Place) -> Int? {
  claim result == @found_for(place)

  @steps[number_of(place)]
}

pub fn Routes.has_way_from(self, place: Place) -> Bool {
  claim result == has_way(@network.robots, place, @goal)

  @steps_from(place) is not none
}

// The neighbors that are a step nearer the goal.
pub fn Routes.onward_from(self, place: Place) -> List<Place> {
  claim every next in result {
    are_neighbors(@network.robots, place, next)
      and @found_for(place) is some(steps)
      and @found_for(next) == steps - 1
  }

  // A way never comes to a dead end.
  claim if has_way(@network.robots, place, @goal) and place != :rock(@goal) {
    not result.is_empty()
  }

  steps = @steps_from(place) else return []
  prove every next: Place {
    if are_neighbors(@network.robots, place, next)
        and is_within(@network.robots, next, @goal, steps - 1) {
      is_listed(@network.neighbors, place, next) and @found_for(next) == steps - 1
    }
  } by {
    ways.within_has_way(@network.robots, next, @goal, steps - 1)
    prove not is_within(@network.robots, next, @goal, steps - 2)
    if @found_for(next) is some(found) {
      ways.is_within_more(@network.robots, next, @goal, found, steps - 2)
      ways.is_within_more(@network.robots, next, @goal, steps - 1, found - 1)
    }
  }

  @network.neighbors[number_of(place)].filter(next => @steps_from(next) == steps - 1)
}

// Whether the place is on a shortest way to the goal from the rock that `back` leads to.
pub fn Routes.leads_through(self, place: Place, back: Routes) -> Bool {
  proved require back.network.robots == @network.robots
  claim if result {
    ways.is_on_shortest_way(@network.robots, place, back.goal, @goal)
  }

  claim if not result and @found_for(:rock(back.goal)) is some(shortest) {
    ways.is_detour(@network.robots, place, back.goal, @goal, shortest)
  }

  behind = back.steps_from(place) else return false
  ahead = @steps_from(place) else return false
  shortest = @steps_from(:rock(back.goal)) else return false
  proof ways.distance_is_least(@network.robots, place, back.goal, behind)
  proof ways.distance_is_least(@network.robots, place, @goal, ahead)
  behind + ahead <= shortest
}
