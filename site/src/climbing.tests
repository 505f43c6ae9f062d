import ./support/scenes { short_cut }

fn climb(edit world: World, ticks: Int) {
  for _ in 0..ticks { advance(edit world, world.routes_to(far_rock)) }
}

test "a climber goes down the near wall, over each robot and up the far wall, without a jump" {
  var world = short_cut(), carriers = Set<RobotId>()
  leave_line(edit world, 99)
  for _ in 0..300 {
    before = copy world.bodies[99].position
    climb(edit world, 1)
    expect world.bodies[99].position.distance_to(before) < 6.0
    if world.bodies[99].activity is :climbing(:robot(id)) { carriers.add(id) }
  }

  expect world.crew.robots[99].status == :across and carriers.size == 12
  expect world.bodies[99].position.distance_to(at(424.0, -11.0)) < 15.0
}

test "when the route breaks, those on the ledge get back in line and those further out don't" {
  var world = short_cut()
  leave_line(edit world, 99)
  climb(edit world, 80)
  leave_line(edit world, 98)
  climb(edit world, 5)
  expect world.crew.let_go(10, :left)
  climb(edit world, 1)
  expect world.bodies[98].activity is :queuing and world.bodies[99].activity is :flying
}

test "a climber swings with the robot that it's on" {
  var world = short_cut()
  world.bodies[99].position = world.bodies[5].position + up * shoulder_height
  world.bodies[99].activity = :climbing(:robot(5))
  world.bodies[5].velocity = at(0.0, 600.0)
  world.bodies[5].position += at(0.0, 10.0)
  climb(edit world, 1)
  expect world.bodies[99].position.y.is_near(95.0, 0.01)
}

test "a climber who's already down the near wall can't get back in line when the route breaks" {
  var world = short_cut()
  leave_line(edit world, 99)
  climb(edit world, 40)
  expect world.bodies[99].activity is :climbing(:rock(0, _)) and world.bodies[99].position.y > 0.0
  expect world.crew.let_go(10, :left)
  climb(edit world, 1)
  expect world.bodies[99].activity is :flying
}
