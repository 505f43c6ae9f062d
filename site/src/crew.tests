// Robot 0 holds rock, and each of the others holds the one before.
fn chain_of(length: Int) -> Crew {
  var crew = Crew()
  crew.grab(0, :left, :rock(0))
  for id in 1..length { crew.grab(id, :left, :robot(id - 1)) }
  crew
}

test "the tally tells the four kinds apart" {
  expect Crew().tally() == Tally { waiting: 100, linked: 0, across: 0, fallen: 0 }

  var crew = chain_of(3)
  crew.arrive(10)
  crew.arrive(11)
  crew.fall(12)
  expect crew.tally() == Tally { waiting: 94, linked: 3, across: 2, fallen: 1 }
}

test "a robot has two hands, and each holds one thing" {
  var crew = chain_of(3)
  expect crew.grab(2, :right, :robot(0))
  expect not crew.grab(2, :left, :rock(1)) and not crew.grab(2, :right, :rock(1))
  expect crew.robots[2] == Robot { status: :linked, left: :robot(1), right: :robot(0) }
}

test "only rock and fixed companions can be grabbed" {
  var crew = chain_of(1)
  expect not crew.grab(5, :left, :robot(6))
  expect not crew.grab(0, :right, :robot(0))
  expect not crew.grab(5, :left, :nothing)
  expect crew.tally().linked == 1
}

fn loads_with(id: RobotId, loads: Loads) -> List<Loads> {
  List.filled_by(crew_size, other => if other == id { loads } else { Loads {} })
}

test "a grip holds at its limit and releases above it, dropping all who hung from it" {
  var crew = chain_of(5)
  crew.release_overloaded(loads_with(2, Loads { left: grip_limit }))
  expect crew.tally().linked == 5

  crew.release_overloaded(loads_with(2, Loads { left: grip_limit + 0.1 }))
  expect crew.tally() == Tally { waiting: 98, linked: 2, across: 0, fallen: 0 }
  expect crew.robots[3] == Robot {}
}

test "a bridge that's held at both ends survives one broken grip" {
  var crew = chain_of(5)
  crew.grab(4, :right, :rock(1))
  crew.release_overloaded(loads_with(2, Loads { left: 1000.0 }))
  expect crew.tally().linked == 5 and crew.robots[2].left == :nothing
}

test "a hanging chain can only be left from its loose end" {
  var crew = chain_of(3)
  expect not crew.volunteer(0) and not crew.volunteer(1)
  expect crew.volunteer(2) and crew.volunteer(1) and crew.volunteer(0)
  expect not crew.volunteer(0)
  expect crew.tally().waiting == 100
}

test "the near anchor may leave once the far end holds rock" {
  var crew = chain_of(3)
  crew.grab(2, :right, :rock(1))
  expect crew.volunteer(0)
  expect crew.robots[1] == Robot { status: :linked }
  expect not crew.volunteer(2)
}

test "a hand only opens by choice if its grip can be spared" {
  var crew = chain_of(3)
  expect not crew.let_go(1, :left)
  crew.grab(2, :right, :robot(0))
  expect crew.let_go(1, :left) and crew.tally().linked == 3
}

test "the other hand keeps its grip when one opens, and a loose robot has nothing to let go of" {
  var crew = chain_of(3)
  crew.grab(2, :right, :robot(0))
  expect crew.let_go(2, :left)
  expect crew.robots[2] == Robot { status: :linked, left: :nothing, right: :robot(0) }
  expect not crew.let_go(2, :right) and not crew.let_go(50, :left)
}
