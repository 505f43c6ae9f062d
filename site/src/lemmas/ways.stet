// The inductions over a way's length, which the claims about routes rest on.
part of ways

pub proof fn is_within_more(robots: Roster, from: Place, goal: RockId, steps: Int, more: Int) {
  decreases max(steps + 1, 0)
  claim if is_within(robots, from, goal, steps) and steps <= more {
    is_within(robots, from, goal, more)
  }

  if steps >= 0 {
    prove every next: Place {
      if is_within(robots, next, goal, steps - 1) and steps <= more {
        is_within(robots, next, goal, more - 1)
      }
    } by {
      is_within_more(robots, next, goal, steps - 1, more - 1)
    }
  }
}

pub proof fn within_has_way(robots: Roster, from: Place, goal: RockId, steps: Int) {
  claim if is_within(robots, from, goal, steps) { has_way(robots, from, goal) }
}

// Once one more step leads nowhere new, no number of them will.
pub spec fn is_last_step(robots: Roster, goal: RockId, last: Int) -> Bool {
  every place: Place {
    if is_within(robots, place, goal, last + 1) { is_within(robots, place, goal, last) }
  }
}

pub proof fn ways_end(robots: Roster, goal: RockId, last: Int) {
  require last >= -1 and is_last_step(robots, goal, last)
  claim every place: Place {
    has_way(robots, place, goal) == is_within(robots, place, goal, last)
  }

  prove every place: Place {
    has_way(robots, place, goal) == is_within(robots, place, goal, last)
  } by {
    prove every length: Length {
      if is_within(robots, place, goal, length.steps) { is_within(robots, place, goal, last) }
    } by {
      way_ends(robots, place, goal, last, length.steps)
    }
  }
}

proof fn way_ends(robots: Roster, from: Place, goal: RockId, last: Int, steps: Int) {
  require last >= -1 and is_last_step(robots, goal, last)
  decreases max(steps + 1, 0)
  claim if is_within(robots, from, goal, steps) { is_within(robots, from, goal, last) }

  if steps >= 0 {
    prove every next: Place {
      if is_within(robots, next, goal, steps - 1) { is_within(robots, next, goal, last) }
    } by {
      way_ends(robots, next, goal, last, steps - 1)
    }
  }
}

// The ways depend on nothing but the grips.
pub proof fn same_ways(a: Roster, b: Roster, goal: RockId) {
  require have_same_grips(a, b)
  claim every place: Place { has_way(a, place, goal) == has_way(b, place, goal) }

  prove every place: Place, length: Length {
    is_within(a, place, goal, length.steps) == is_within(b, place, goal, length.steps)
  } by {
    same_way(a, b, place, goal, length.steps)
  }
}

proof fn same_way(a: Roster, b: Roster, from: Place, goal: RockId, steps: Int) {
  require have_same_grips(a, b)
  decreases max(steps + 1, 0)
  claim is_within(a, from, goal, steps) == is_within(b, from, goal, steps)

  if steps >= 0 {
    prove every next: Place {
      is_within(a, next, goal, steps - 1) == is_within(b, next, goal, steps - 1)
    } by {
      same_way(a, b, next, goal, steps - 1)
    }
  }
}

pub spec fn keeps_grips_except(before: Roster, after: Roster, gone: Place) -> Bool {
  every a: Place, b: Place {
    if are_neighbors(before, a, b) and a != gone and b != gone { are_neighbors(after, a, b) }
  }
}

// A shortest way leads only through nearer places, so it outlasts the loss of one that's no nearer.
pub proof fn ways_outlast(before: Roster, after: Roster, gone: Place, goal: RockId, steps: Int) {
  require keeps_grips_except(before, after, gone) and not is_within(before, gone, goal, steps - 1)
  claim every place: Place {
    if is_within(before, place, goal, steps) and place != gone { has_way(after, place, goal) }
  }

  prove every place: Place {
    if is_within(before, place, goal, steps) and place != gone { has_way(after, place, goal) }
  } by {
    way_outlasts(before, after, gone, place, goal, steps)
  }
}

proof fn way_outlasts(
  before: Roster,
  after: Roster,
  gone: Place,
  from: Place,
  goal: RockId,
  steps: Int,
) {
  require keeps_grips_except(before, after, gone) and not is_within(before, gone, goal, steps - 1)
  decreases max(steps + 1, 0)
  claim if is_within(before, from, goal, steps) and from != gone {
    is_within(after, from, goal, steps)
  }

  if steps >= 0 {
    is_within_more(before, gone, goal, steps - 2, steps - 1)
    prove every next: Place {
      if is_within(before, next, goal, steps - 1) { is_within(after, next, goal, steps - 1) }
    } by {
      way_outlasts(before, after, gone, next, goal, steps - 1)
    }
  }
}
