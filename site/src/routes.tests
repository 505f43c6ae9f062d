// Rock 0 is held by a chain of robots 0 and 1 that reaches rock 2, which robot 2 holds too.
fn halfway() -> Crew {
  var crew = Crew()
  crew.grab(0, :left, :rock(0))
  crew.grab(1, :left, :robot(0))
  crew.grab(1, :right, :rock(2))
  crew.grab(2, :left, :rock(2))
  crew.grab(3, :left, :rock(1))
  crew
}

test "there's no way across until the last gap is closed" {
  routes = Routes(Network(halfway(), 3), 1)
  expect not routes.has_way_from(:rock(0)) and routes.onward_from(:rock(0)).is_empty()
  expect routes.steps_from(:robot(3)) == 1
}

test "a way may go round a rock, and against the direction of a grip" {
  var crew = halfway()
  crew.grab(3, :right, :robot(2))
  routes = Routes(Network(crew, 3), 1)
  expect routes.steps_from(:rock(0)) == 6
  expect routes.onward_from(:rock(2)) == [:robot(2)]
  expect not routes.has_way_from(:robot(4))
}
