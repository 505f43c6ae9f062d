// The inductions over a chain's length, which the claims about connection rest on.
part of chains

pub proof fn neighbor_is_connected(robots: Roster, id: RobotId, neighbor: RobotId) {
  claim if is_connected(robots, id) and are_joined(robots, id, neighbor) {
    is_connected(robots, neighbor)
  }

  prove every length: Length {
    if has_chain(robots, id, length.grips) and are_joined(robots, id, neighbor) {
      is_connected(robots, neighbor)
    }
  } by {
    prove has_chain(robots, id, max(length.grips, 0))
    prove are_joined(robots, neighbor, id)
    prove has_chain(robots, neighbor, max(length.grips, 0) + 1)
    chain_connects(robots, neighbor, Length { grips: max(length.grips, 0) + 1 })
  }
}

proof fn chain_connects(robots: Roster, id: RobotId, length: Length) {
  claim if has_chain(robots, id, length.grips) { is_connected(robots, id) }
}

proof fn chain_is_found(robots: Roster, found: [Bool], id: RobotId, grips: Int) {
  require is_partial_answer(robots, found) and is_settled(robots, found, crew_size)
  decreases max(grips, 0)
  claim if has_chain(robots, id, grips) { found[id] }

  if grips > 0 {
    prove every next in 0..crew_size {
      if has_chain(robots, next, grips - 1) { found[next] }
    } by {
      chain_is_found(robots, found, next, grips - 1)
    }
  }
}

// A robot stays connected through any change that keeps the grips of those who were connected.
pub proof fn stays_connected(before: Roster, after: Roster) {
  require keeps_grips(before, after)
  claim every id in 0..crew_size {
    if is_connected(before, id) { is_connected(after, id) }
  }

  prove every id in 0..crew_size {
    if is_connected(before, id) { is_connected(after, id) }
  } by {
    prove every length: Length {
      if has_chain(before, id, length.grips) { is_connected(after, id) }
    } by {
      chain_is_kept(before, after, id, length.grips)
    }
  }
}

pub spec fn keeps_grips(before: Roster, after: Roster) -> Bool {
  every id in 0..crew_size {
    if is_connected(before, id) {
      (if is_anchor(before, id) { is_anchor(after, id) }) and every other in 0..crew_size {
        if are_joined(before, id, other) { are_joined(after, id, other) }
      }
    }
  }
}

proof fn chain_is_kept(before: Roster, after: Roster, id: RobotId, grips: Int) {
  require keeps_grips(before, after)
  decreases max(grips, 0)
  claim if has_chain(before, id, grips) { is_connected(after, id) }

  if grips > 0 {
    prove every next in 0..crew_size {
      if has_chain(before, next, grips - 1) and are_joined(after, next, id) {
        is_connected(after, id)
      }
    } by {
      chain_is_kept(before, after, next, grips - 1)
      neighbor_is_connected(after, next, id)
    }
  }
}
