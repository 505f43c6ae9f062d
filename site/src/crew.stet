// The rules of the game. Only these methods can change a robot's status or its grips, so whatever
// the physics asks for, the claims below go on holding.
import ./chains { find_connected, is_anchor, is_connected }
import ./grips { Hand, Hold, Robot, RobotId, Roster, Status, crew_size }

// The most that one hand can bear, in robots' weights.
pub const grip_limit = 120.0

// What each of a robot's hands is bearing, in robots' weights.
pub data Loads { left: F64 = 0.0, right: F64 = 0.0 }

pub data Tally { waiting: Int, linked: Int, across: Int, fallen: Int }

pub type Crew { pub readonly robots: Roster }
  // Only linked robots hold anything, and they hold only rock and other linked robots.
  claim are_grips_fair(@robots)
  // No part of the bridge ever floats.
  claim every id in 0..crew_size {
    if @robots[id].status == :linked { is_connected(@robots, id) }
  }
  // A robot that's across is safe for good, and one that has fallen never comes back.
  claim every method {
    every id in 0..crew_size {
      if (old @robots)[id].status is :across | :fallen { @robots[id] == (old @robots)[id] }
    }
  }

spec fn are_grips_fair(robots: Roster) -> Bool {
  every id in 0..crew_size {
    is_fair(robots, id, robots[id].left) and is_fair(robots, id, robots[id].right)
  }
}

spec fn is_fair(robots: Roster, id: RobotId, hold: Hold) -> Bool {
  match hold {
    :nothing => true
    :rock(_) => robots[id].status == :linked
    :robot(other) =>
      robots[id].status == :linked and robots[other].status == :linked and other != id
  }
}

spec fn others_are_unchanged(before: Roster, after: Roster, id: RobotId) -> Bool {
  every other in 0..crew_size { other == id or after[other] == before[other] }
}

pub fn Crew.new() -> Crew {
  claim every robot in result.robots { robot.status == :waiting }

  Crew { robots: List.filled(crew_size, Robot {}) }
}

pub fn Crew.tally(self) -> Tally {
  claim result.waiting + result.linked + result.across + result.fallen == 100
  claim result.waiting == @robots.count(robot => robot.status == :waiting)
  claim result.linked == @robots.count(robot => robot.status == :linked)
  claim result.across == @robots.count(robot => robot.status == :across)
  claim result.fallen == @robots.count(robot => robot.status == :fallen)

  var waiting = 0, linked = 0, across = 0, fallen = 0
  for robot in @robots {
    match robot.status {
      :waiting => waiting += 1
      :linked => linked += 1
      :across => across += 1
      :fallen => fallen += 1
    }
  }

  Tally { waiting, linked, across, fallen }
}

// Takes hold of rock or a linked companion with a free hand, or else returns false.
pub fn Crew.grab(edit self, id: RobotId, hand: Hand, hold: Hold) -> ignorable Bool {
  spec was = (old @robots)[id]
  spec is_fixed = match hold {
    :nothing => false
    :rock(_) => true
    :robot(other) => other != id and (old @robots)[other].status == :linked
  }

  claim result == (is_fixed and was.hold(hand) == :nothing and was.status is :waiting | :linked)
  claim if result {
    @robots[id].status == :linked and @robots[id].hold(hand) == hold
  }

  claim every kept: Hand { kept == hand or @robots[id].hold(kept) == was.hold(kept) }
  claim others_are_unchanged(old @robots, @robots, id)
  claim result or identical(self, old self)

  if @robots[id].status is :across | :fallen or @robots[id].hold(hand) != :nothing { return false }
  if hold == :nothing { return false }
  if hold is :robot(other) and (other == id or @robots[other].status != :linked) { return false }

  @robots[id].status = :linked
  @robots[id].set_hold(hand, hold)
  proof chains.stays_connected(old @robots, @robots)
  if hold is :robot(other) {
    proof chains.neighbor_is_connected(@robots, other, id)
  }

  true
}

pub fn Crew.arrive(edit self, id: RobotId) {
  require @robots[id].status == :waiting
  claim @robots[id].status == :across and others_are_unchanged(old @robots, @robots, id)

  @robots[id].status = :across
  proof chains.stays_connected(old @robots, @robots)
}

pub fn Crew.fall(edit self, id: RobotId) {
  require @robots[id].status == :waiting
  claim @robots[id].status == :fallen and others_are_unchanged(old @robots, @robots, id)

  @robots[id].status = :fallen
  proof chains.stays_connected(old @robots, @robots)
}

// Opens every overloaded hand. Whoever that cuts off from rock lets go of the rest, and is loose.
pub fn Crew.release_overloaded(edit self, loads: [Loads]) {
  require loads.size == crew_size
  claim every id in 0..crew_size {
    (if loads[id].left > grip_limit { @robots[id].left == :nothing })
      and (if loads[id].right > grip_limit { @robots[id].right == :nothing })
  }

  // A robot that the sound grips still connect to rock keeps its place, and its own sound grips.
  claim every id in 0..crew_size {
    if is_connected(sound_grips(old @robots, loads), id) {
      @robots[id] == sound_grips(old @robots, loads)[id]
    }
  }

  // One that they don't is loose, and can't save itself by taking a new grip.
  claim every id in 0..crew_size {
    if (old @robots)[id].status == :linked
        and not is_connected(sound_grips(old @robots, loads), id) {
      @robots[id] == Robot {}
    }
  }

  claim every id in 0..crew_size {
    @robots[id].status == (old @robots)[id].status
      or ((old @robots)[id].status == :linked and @robots[id].status == :waiting)
  }

  @robots = without_strays(sound_grips(@robots, loads))
}

fn sound_grips(robots: Roster, loads: [Loads]) -> Roster {
  require loads.size == crew_size
  claim every id in 0..crew_size {
    result[id].status == robots[id].status
      and result[id].left == (if loads[id].left > grip_limit { :nothing } else { robots[id].left })
      and result[id].right
        == (if loads[id].right > grip_limit { :nothing } else { robots[id].right })
  }

  List.filled_by(crew_size, id => {
    var robot = robots[id]
    if loads[id].left > grip_limit { robot.left = :nothing }
    if loads[id].right > grip_limit { robot.right = :nothing }
    robot
  })
}

// Sets loose each linked robot that isn't connected to rock.
fn without_strays(robots: Roster) -> Roster {
  proved require are_grips_fair(robots)
  claim are_grips_fair(result)
  claim every id in 0..crew_size {
    if result[id].status == :linked { is_connected(result, id) }
  }

  claim every id in 0..crew_size {
    is_stray = robots[id].status == :linked and not is_connected(robots, id)
    result[id] == if is_stray { Robot {} } else { robots[id] }
  }

  connected = find_connected(robots)
  kept: Roster = List.filled_by(crew_size, id => {
    if robots[id].status == :linked and not connected[id] { Robot {} } else { robots[id] }
  })

  proof chains.stays_connected(robots, kept)
  kept
}

// Opens one hand of a linked robot, unless that would cut someone off from rock.
pub fn Crew.let_go(edit self, id: RobotId, hand: Hand) -> Bool {
  spec was = (old @robots)[id]
  spec rest = with_open_hand(old @robots, id, hand)
  claim result
    == (was.status == :linked and every other in 0..crew_size {
      if rest[other].status == :linked { is_connected(rest, other) }
    })

  claim if result { @robots[id].hold(hand) == :nothing } else { identical(self, old self) }
  claim every kept: Hand { kept == hand or @robots[id].hold(kept) == was.hold(kept) }
  claim @robots[id].status == was.status
  claim others_are_unchanged(old @robots, @robots, id)

  if @robots[id].status != :linked { return false }
  remaining = with_open_hand(@robots, id, hand)
  if not are_all_connected(remaining) { return false }
  @robots = remaining
  true
}

fn with_open_hand(robots: Roster, id: RobotId, hand: Hand) -> Roster {
  claim result[id] == match hand {
    :left => Robot { ..robots[id], left: :nothing }
    :right => Robot { ..robots[id], right: :nothing }
  }

  claim others_are_unchanged(robots, result, id)

  var opened = copy robots
  opened[id].set_hold(hand, :nothing)
  opened
}

// Lets a robot leave the bridge if all the others would remain connected to rock.
pub fn Crew.volunteer(edit self, id: RobotId) -> Bool {
  spec rest = without(old @robots, id)
  claim result
    == ((old @robots)[id].status == :linked and every other in 0..crew_size {
      if rest[other].status == :linked { is_connected(rest, other) }
    })

  claim if result { @robots == rest } else { identical(self, old self) }

  // Nobody is dropped by another's leaving.
  claim every other in 0..crew_size {
    if other != id and (old @robots)[other].status == :linked {
      @robots[other].status == :linked and is_connected(@robots, other)
    }
  }

  if @robots[id].status != :linked { return false }
  remaining = without(@robots, id)
  if not are_all_connected(remaining) { return false }
  @robots = remaining
  true
}

// The same robots once one of them has let go, and has been let go of.
fn without(robots: Roster, id: RobotId) -> Roster {
  claim result[id] == Robot { status: :waiting, left: :nothing, right: :nothing }
  claim every other in 0..crew_size {
    was = robots[other]
    other == id
      or (result[other].status == was.status
        and result[other].left == (if was.left == :robot(id) { :nothing } else { was.left })
        and result[other].right == (if was.right == :robot(id) { :nothing } else { was.right }))
  }

  List.filled_by(crew_size, other => {
    var robot = if other == id { Robot {} } else { robots[other] }
    if robot.left == :robot(id) { robot.left = :nothing }
    if robot.right == :robot(id) { robot.right = :nothing }
    robot
  })
}

fn are_all_connected(robots: Roster) -> Bool {
  claim result == every id in 0..crew_size {
    if robots[id].status == :linked { is_connected(robots, id) }
  }

  connected = find_connected(robots)
  for id, robot in robots {
    if robot.status == :linked and not connected[id] { return false }
  }

  true
}
