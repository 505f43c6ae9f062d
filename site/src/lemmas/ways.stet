// The inductions over a way's length, which the claims about routes rest on.
part of ways

pub proof fn is_within_more(robots: Roster, from: Place, goal: RockId, steps: Int, more: Int) {
  decreases max(steps + 1, 0)
  claim if is_within(robots, from, goal, steps) and steps <= more {
    is_within(robots, from, goal, more)
  }

  if steps >= 0 {
    prove every next: Place {
      if is_within(robots, next, goal, steps - 1) and steps <= more {
        is_within(robots, next, goal, more - 1)
      }
    } by {
      is_within_more(robots, next, goal, steps - 1, more - 1)
    }
  }
}

pub proof fn within_has_way(robots: Roster, from: Place, goal: RockId, steps: Int) {
  claim if is_within(robots, from, goal, steps) { has_way(robots, from, goal) }
}

// Once one more step leads nowhere new, no number of them will.
pub spec fn is_last_step(robots: Roster, goal: RockId, last: Int) -> Bool {
  every place: Place {
    if is_within(robots, place, goal, last + 1) { is_within(robots, place, goal, last) }
  }
}

pub proof fn ways_end(robots: Roster, goal: RockId, last: Int) {
  require last >= -1 and is_last_step(robots, goal, last)
  claim every place: Place {
    has_way(robots, place, goal) == is_within(robots, place, goal, last)
  }

  prove every place: Place {
    has_way(robots, place, goal) == is_within(robots, place, goal, last)
  } by {
    prove every length: Length {
      if is_within(robots, place, goal, length.steps) { is_within(robots, place, goal, last) }
    } by {
      way_ends(robots, place, goal, last, length.steps)
    }
  }
}

proof fn way_ends(robots: Roster, from: Place, goal: RockId, last: Int, steps: Int) {
  require last >= -1 and is_last_step(robots, goal, last)
  decreases max(steps + 1, 0)
  claim if is_within(robots, from, goal, steps) { is_within(robots, from, goal, last) }

  if steps >= 0 {
    prove every next: Place {
      if is_within(robots, next, goal, steps - 1) { is_within(robots, next, goal, last) }
    } by {
      way_ends(robots, next, goal, last, steps - 1)
    }
  }
}

// The ways depend on nothing but the grips.
pub proof fn same_ways(a: Roster, b: Roster, goal: RockId) {
  require have_same_grips(a, b)
  claim every place: Place { has_way(a, place, goal) == has_way(b, place, goal) }

  prove every place: Place, length: Length {
    is_within(a, place, goal, length.steps) == is_within(b, place, goal, length.steps)
  } by {
    same_way(a, b, place, goal, length.steps)
  }
}

proof fn same_way(a: Roster, b: Roster, from: Place, goal: RockId, steps: Int) {
  require have_same_grips(a, b)
  decreases max(steps + 1, 0)
  claim is_within(a, from, goal, steps) == is_within(b, from, goal, steps)

  if steps >= 0 {
    prove every next: Place {
      is_within(a, next, goal, steps - 1) == is_within(b, next, goal, steps - 1)
    } by {
      same_way(a, b, next, goal, steps - 1)
    }
  }
}

spec fn has_no_new_grips(before: Roster, after: Roster) -> Bool {
  every a: Place, b: Place {
    if are_neighbors(after, a, b) { are_neighbors(before, a, b) }
  }
}

// Letting go never opens a way.
pub proof fn no_new_ways(before: Roster, after: Roster, goal: RockId) {
  require has_no_new_grips(before, after)
  claim every place: Place {
    if has_way(after, place, goal) { has_way(before, place, goal) }
  }

  prove every place: Place, length: Length {
    if is_within(after, place, goal, length.steps) { is_within(before, place, goal, length.steps) }
  } by {
    no_new_way(before, after, place, goal, length.steps)
  }
}

proof fn no_new_way(before: Roster, after: Roster, from: Place, goal: RockId, steps: Int) {
  require has_no_new_grips(before, after)
  decreases max(steps + 1, 0)
  claim if is_within(after, from, goal, steps) { is_within(before, from, goal, steps) }

  if steps >= 0 {
    prove every next: Place {
      if is_within(after, next, goal, steps - 1) { is_within(before, next, goal, steps - 1) }
    } by {
      no_new_way(before, after, next, goal, steps - 1)
    }
  }
}

pub spec fn keeps_grips_except(before: Roster, after: Roster, gone: Place) -> Bool {
  every a: Place, b: Place {
    if are_neighbors(before, a, b) and a != gone and b != gone { are_neighbors(after, a, b) }
  }
}

// A shortest way leads only through nearer places, so it outlasts the loss of one that's no nearer.
pub proof fn ways_outlast(before: Roster, after: Roster, gone: Place, goal: RockId, steps: Int) {
  require keeps_grips_except(before, after, gone) and not is_within(before, gone, goal, steps - 1)
  claim every place: Place {
    if is_within(before, place, goal, steps) and place != gone { has_way(after, place, goal) }
  }

  prove every place: Place {
    if is_within(before, place, goal, steps) and place != gone { has_way(after, place, goal) }
  } by {
    way_outlasts(before, after, gone, place, goal, steps)
  }
}

proof fn way_outlasts(
  before: Roster,
  after: Roster,
  gone: Place,
  from: Place,
  goal: RockId,
  steps: Int,
) {
  require keeps_grips_except(before, after, gone) and not is_within(before, gone, goal, steps - 1)
  decreases max(steps + 1, 0)
  claim if is_within(before, from, goal, steps) and from != gone {
    is_within(after, from, goal, steps)
  }

  if steps >= 0 {
    is_within_more(before, gone, goal, steps - 2, steps - 1)
    prove every next: Place {
      if is_within(before, next, goal, steps - 1) { is_within(after, next, goal, steps - 1) }
    } by {
      way_outlasts(before, after, gone, next, goal, steps - 1)
    }
  }
}

// Every way from one rock to the other through this place takes more than this many steps.
pub spec fn is_detour(
  robots: Roster,
  place: Place,
  start: RockId,
  goal: RockId,
  steps: Int,
) -> Bool {
  every behind: Length, ahead: Length {
    if is_within(robots, place, start, behind.steps)
        and is_within(robots, place, goal, ahead.steps) {
      behind.steps + ahead.steps > steps
    }
  }
}

// The shortest ways between two rocks outlast the loss of a place that only longer ones go through.
pub proof fn ways_outlast_detour(
  before: Roster,
  after: Roster,
  gone: Place,
  start: RockId,
  goal: RockId,
  shortest: Int,
) {
  require keeps_grips_except(before, after, gone)
  require is_distance(before, :rock(start), goal, shortest)
  require is_detour(before, gone, start, goal, shortest)
  claim has_way(after, :rock(start), goal)
  claim every place: Place {
    if is_on_shortest_way(before, place, start, goal) { has_way(after, place, goal) }
  }

  way_outlasts_detour(before, after, gone, :rock(start), start, goal, 0, shortest)
  prove every place: Place, behind: Length, ahead: Length {
    if is_within(before, place, start, behind.steps)
        and is_within(before, place, goal, ahead.steps)
        and not is_within(before, :rock(start), goal, behind.steps + ahead.steps - 1) {
      has_way(after, place, goal)
    }
  } by {
    is_within_more(before, :rock(start), goal, shortest, behind.steps + ahead.steps - 1)
    if behind.steps + ahead.steps <= shortest {
      way_outlasts_detour(before, after, gone, place, start, goal, behind.steps, ahead.steps)
    }
  }
}

proof fn way_outlasts_detour(
  before: Roster,
  after: Roster,
  gone: Place,
  from: Place,
  start: RockId,
  goal: RockId,
  behind: Int,
  ahead: Int,
) {
  require keeps_grips_except(before, after, gone)
  require is_detour(before, gone, start, goal, behind + ahead)
  decreases max(ahead + 1, 0)
  claim if is_within(before, from, start, behind) and is_within(before, from, goal, ahead) {
    from != gone and is_within(after, from, goal, ahead)
  }

  if ahead >= 0 {
    prove every next: Place {
      if is_within(before, from, start, behind)
          and are_neighbors(before, from, next)
          and is_within(before, next, goal, ahead - 1) {
        next != gone and is_within(after, next, goal, ahead - 1)
      }
    } by {
      way_outlasts_detour(before, after, gone, next, start, goal, behind + 1, ahead - 1)
    }
  }
}

// A place is within a number of steps just when that's at least its distance.
pub proof fn distance_is_least(robots: Roster, from: Place, goal: RockId, steps: Int) {
  require is_distance(robots, from, goal, steps)
  claim every length: Length {
    is_within(robots, from, goal, length.steps) == (length.steps >= steps)
  }

  prove every length: Length {
    is_within(robots, from, goal, length.steps) == (length.steps >= steps)
  } by {
    is_within_more(robots, from, goal, length.steps, steps - 1)
  }
}
