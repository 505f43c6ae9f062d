// The words for who holds what. Nothing here knows about positions.

pub const crew_size = 100

pub type RobotId = Int where 0 <= it < crew_size

// A loose robot counts as waiting, whether it's in line, in the air or on its way over.
pub type Status = waiting | linked | across | fallen

pub type Hand = left | right

// A rock is known by its number in the canyon.
pub type RockId = Size

pub type Hold = nothing | rock(RockId) | robot(RobotId)

// There are two hands, and nowhere to record a third grip.
pub data Robot { status: Status = :waiting, left: Hold = :nothing, right: Hold = :nothing }

pub type Roster = List<Robot> where it.size == crew_size

pub fn Robot.hold(self, hand: Hand) -> Hold {
  match hand {
    :left => @left
    :right => @right
  }
}

pub fn Robot.set_hold(edit self, hand: Hand, hold: Hold) {
  match hand {
    :left => @left = hold
    :right => @right = hold
  }
}

pub fn Robot.holds(self, hold: Hold) -> Bool { @left == hold or @right == hold }

pub fn Robot.holds_rock(self) -> Bool { @left is :rock(_) or @right is :rock(_) }
