// The rules of the game. Only these methods can change a robot's status or its grips, so whatever
// the physics asks for, the claims below go on holding.
import ./chains { find_connected, is_anchor, is_connected }
import ./grips { Hand, Hold, Robot, RobotId, Roster, Status, crew_size }

pub data Tally { waiting: Int, linked: Int, across: Int, fallen: Int }

pub type Crew { pub readonly robots: Roster }
  // Only linked robots hold anything, and they hold only rock and other linked robots.
  claim every id in 0..crew_size {
    is_fair(@robots, id, @robots[id].left) and is_fair(@robots, id, @robots[id].right)
  }
  // No part of the bridge ever floats.
  claim every id in 0..crew_size {
    if @robots[id].status == :linked { is_connected(@robots, id) }
  }
  // A robot that's across is safe for good, and one that has fallen never comes back.
  claim every method {
    every id in 0..crew_size {
      if (old @robots)[id].status is :across | :fallen { @robots[id] == (old @robots)[id] }
    }
  }

spec fn is_fair(robots: Roster, id: RobotId, hold: Hold) -> Bool {
  match hold {
    :nothing => true
    :rock(_) => robots[id].status == :linked
    :robot(other) =>
      robots[id].status == :linked and robots[other].status == :linked and other != id
  }
}

spec fn others_are_unchanged(before: Roster, after: Roster, id: RobotId) -> Bool {
  every other in 0..crew_size { other == id or after[other] == before[other] }
}

pub fn Crew.new() -> Crew {
  claim every robot in result.robots { robot.status == :waiting }

  Crew { robots: List.filled(crew_size, Robot {}) }
}

pub fn Crew.tally(self) -> Tally {
  claim result.waiting + result.linked + result.across + result.fallen == 100
  claim result.waiting == @robots.count(robot => robot.status == :waiting)
  claim result.linked == @robots.count(robot => robot.status == :linked)
  claim result.across == @robots.count(robot => robot.status == :across)
  claim result.fallen == @robots.count(robot => robot.status == :fallen)

  var waiting = 0, linked = 0, across = 0, fallen = 0
  for robot in @robots {
    match robot.status {
      :waiting => waiting += 1
      :linked => linked += 1
      :across => across += 1
      :fallen => fallen += 1
    }
  }

  Tally { waiting, linked, across, fallen }
}

// Takes hold of rock or a linked companion with a free hand, or else returns false.
pub fn Crew.grab(edit self, id: RobotId, hand: Hand, hold: Hold) -> ignorable Bool {
  spec was = (old @robots)[id]
  spec is_fixed = match hold {
    :nothing => false
    :rock(_) => true
    :robot(other) => other != id and (old @robots)[other].status == :linked
  }

  claim result == (is_fixed and was.hold(hand) == :nothing and was.status is :waiting | :linked)
  claim if result {
    @robots[id].status == :linked and @robots[id].hold(hand) == hold
  }

  claim every kept: Hand { kept == hand or @robots[id].hold(kept) == was.hold(kept) }
  claim others_are_unchanged(old @robots, @robots, id)
  claim result or identical(self, old self)

  if @robots[id].status is :across | :fallen or @robots[id].hold(hand) != :nothing { return false }
  if hold == :nothing { return false }
  if hold is :robot(other) and (other == id or @robots[other].status != :linked) { return false }

  @robots[id].status = :linked
  @robots[id].set_hold(hand, hold)
  proof chains.stays_connected(old @robots, @robots)
  proof chains.anchor_is_connected(@robots, id)
  if hold is :robot(other) {
    proof chains.neighbor_is_connected(@robots, other, id)
  }

  true
}

pub fn Crew.arrive(edit self, id: RobotId) {
  require @robots[id].status == :waiting
  claim @robots[id].status == :across and others_are_unchanged(old @robots, @robots, id)

  @robots[id].status = :across
  proof chains.stays_connected(old @robots, @robots)
}

pub fn Crew.fall(edit self, id: RobotId) {
  require @robots[id].status == :waiting
  claim @robots[id].status == :fallen and others_are_unchanged(old @robots, @robots, id)

  @robots[id].status = :fallen
  proof chains.stays_connected(old @robots, @robots)
}
