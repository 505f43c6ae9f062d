// What it means to have a way to a rock. A climber can follow any grip in either direction, and go
// round a rock.
import ./grips { Hold, RobotId, RockId, Roster, crew_size }

part lemmas/ways

pub type Place = rock(RockId) | robot(RobotId)

// A proof's own numbers have no limit, so a way can always be one longer.
spec data Length { steps: Int }

pub spec fn hold_on(place: Place) -> Hold {
  match place {
    :rock(rock) => :rock(rock)
    :robot(id) => :robot(id)
  }
}

pub spec fn is_holding(robots: Roster, holder: Place, held: Place) -> Bool {
  holder is :robot(id) and (robots[id].left == hold_on(held) or robots[id].right == hold_on(held))
}

pub spec fn are_neighbors(robots: Roster, a: Place, b: Place) -> Bool {
  is_holding(robots, a, b) or is_holding(robots, b, a)
}

// The goal is at most this many steps away.
pub spec fn is_within(robots: Roster, from: Place, goal: RockId, steps: Int) -> Bool {
  decreases max(steps + 1, 0)

  if steps < 0 { return false }
  from == :rock(goal) or any next: Place {
    are_neighbors(robots, from, next) and is_within(robots, next, goal, steps - 1)
  }
}

pub spec fn is_distance(robots: Roster, from: Place, goal: RockId, steps: Int) -> Bool {
  is_within(robots, from, goal, steps) and not is_within(robots, from, goal, steps - 1)
}

pub spec fn has_way(robots: Roster, from: Place, goal: RockId) -> Bool {
  any length: Length { is_within(robots, from, goal, length.steps) }
}

// No way from one rock to the other is shorter than one that goes through this place.
pub spec fn is_on_shortest_way(robots: Roster, place: Place, start: RockId, goal: RockId) -> Bool {
  any behind: Length, ahead: Length {
    is_within(robots, place, start, behind.steps)
      and is_within(robots, place, goal, ahead.steps)
      and not is_within(robots, :rock(start), goal, behind.steps + ahead.steps - 1)
  }
}

pub spec fn have_same_grips(a: Roster, b: Roster) -> Bool {
  every id in 0..crew_size { a[id].left == b[id].left and a[id].right == b[id].right }
}
