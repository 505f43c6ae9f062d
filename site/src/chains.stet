// What it means for a robot to be connected to rock, and a search that finds who is.
import ./grips { Hand, RobotId, Roster, crew_size }

part lemmas/chains

// A proof's own numbers have no limit, so a chain can always be one longer.
spec data Length { grips: Int }

pub spec fn is_anchor(robots: Roster, id: RobotId) -> Bool {
  robots[id].left is :rock(_) or robots[id].right is :rock(_)
}

// A grip joins two robots, whichever of them it belongs to.
pub spec fn are_joined(robots: Roster, a: RobotId, b: RobotId) -> Bool {
  robots[a].left == :robot(b)
    or robots[a].right == :robot(b)
    or robots[b].left == :robot(a)
    or robots[b].right == :robot(a)
}

// A chain of at most this many grips leads from the robot to one that has a hand on rock.
spec fn has_chain(robots: Roster, id: RobotId, grips: Int) -> Bool {
  decreases max(grips, 0)

  if is_anchor(robots, id) { return true }
  grips > 0 and any next in 0..crew_size {
    are_joined(robots, id, next) and has_chain(robots, next, grips - 1)
  }
}

pub spec fn is_connected(robots: Roster, id: RobotId) -> Bool {
  any length: Length { has_chain(robots, id, length.grips) }
}

// Says of each robot whether it's connected to rock.
pub fn find_connected(robots: Roster) -> List<Bool> {
  claim result.size == crew_size
  claim every id in 0..crew_size { result[id] == is_connected(robots, id) }

  var found = robots.map(robot => robot.holds_rock())
  loop {
    // The marks are always right, and once they stop spreading they're complete as well.
    invariant is_partial_answer(robots, found)

    if not spread(robots, edit found) { break }
  }

  prove every id in 0..crew_size {
    if is_connected(robots, id) { found[id] }
  } by {
    prove every length: Length {
      if has_chain(robots, id, length.grips) { found[id] }
    } by {
      chain_is_found(robots, found, id, length.grips)
    }
  }

  found
}

// Every anchor is marked, and nobody is marked by mistake.
spec fn is_partial_answer(robots: Roster, found: [Bool]) -> Bool {
  found.size == crew_size
    and (every id in 0..crew_size {
      if is_anchor(robots, id) { found[id] }
    })
    and (every id in 0..crew_size {
      if found[id] { is_connected(robots, id) }
    })
}

// No grip of the first `count` robots has a mark at just one end.
spec fn is_settled(robots: Roster, found: [Bool], count: Int) -> Bool {
  found.size == crew_size and count <= crew_size and every id in 0..count {
    (if robots[id].left is :robot(other) { found[id] == found[other] })
      and (if robots[id].right is :robot(other) { found[id] == found[other] })
  }
}

// Passes the marks along each grip once, and returns whether that marked anyone.
fn spread(robots: Roster, edit found: List<Bool>) -> Bool {
  proved require is_partial_answer(robots, found)
  claim is_partial_answer(robots, found)
  claim result or is_settled(robots, found, crew_size)

  var has_grown = false
  for id in 0..crew_size {
    if share_mark(robots, edit found, id, :left) { has_grown = true }
    if share_mark(robots, edit found, id, :right) { has_grown = true }
  }

  has_grown
}

fn share_mark(robots: Roster, edit found: List<Bool>, id: RobotId, hand: Hand) -> Bool {
  proved require is_partial_answer(robots, found)
  claim is_partial_answer(robots, found)
  claim result or found == old found
  claim result or if robots[id].hold(hand) is :robot(other) { found[id] == found[other] }

  :robot(other) = robots[id].hold(hand) else return false
  if found[id] == found[other] { return false }
  proof neighbor_is_connected(robots, id, other)
  found[id] = true
  found[other] = true
  true
}
