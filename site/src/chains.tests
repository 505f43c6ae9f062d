import ./grips { Hold, Robot }

fn roster_of(holders: [(RobotId, Hold)]) -> Roster {
  var robots: Roster = List.filled(crew_size, Robot {})
  for (id, hold) in holders { robots[id] = Robot { status: :linked, right: hold } }
  robots
}

fn connected_ids(holders: [(RobotId, Hold)]) -> List<Int> {
  found = find_connected(roster_of(holders))
  List.filled_by(crew_size, id => id).filter(id => found[id])
}

test "nobody is connected until someone holds rock" {
  expect connected_ids([]).is_empty()
  expect connected_ids([(1, :robot(2)), (2, :robot(3)), (3, :robot(1))]).is_empty()
}

test "a chain is followed whichever way its numbers run" {
  expect connected_ids([(0, :robot(50)), (50, :robot(99)), (99, :rock(1)), (7, :robot(8))])
    == [0, 50, 99]
}

test "being held connects a robot as well as holding does" {
  var robots = roster_of([(4, :robot(9))])
  robots[4].left = :rock(0)
  expect find_connected(robots)[9]
}
