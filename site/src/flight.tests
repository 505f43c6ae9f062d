import ./canyon { Site }
import ./grips { Status }
import ./support/scenes { empty_canyon, pin, run }
import ./vector { at }

// Robots 0 to 4 make a level deck from x = 100 to x = 220, and robot 50 is thrown at it.
fn thrown_at_deck(position: Vector, velocity: Vector) -> World {
  var world = empty_canyon()
  for id in 0..5 { pin(edit world, id, at(100.0 + 30.0 * F64(id), 100.0)) }
  world.throw(50, position, velocity)
  world
}

test "a robot that brushes either wall grabs it" {
  var world = empty_canyon()
  world.throw(0, at(340.0, 60.0), at(300.0, 0.0))
  world.throw(1, at(20.0, -60.0), Vector {})
  run(edit world, 120)
  expect world.crew.robots[0].left == :rock(1) and world.crew.robots[1].left == :rock(0)
}

test "a robot that touches nothing falls, and one that lands on the far ledge is across" {
  var world = empty_canyon()
  world.throw(0, at(200.0, 0.0), Vector {})
  world.throw(1, at(450.0, -100.0), Vector {})
  run(edit world, 120)
  expect world.crew.robots[0].status == :fallen and world.crew.robots[1].status == :across
}

test "a robot that brushes the side of a fixed companion grabs it" {
  var world = thrown_at_deck(at(255.0, 0.0), Vector {})
  run(edit world, 60)
  expect world.crew.robots[50].left == :robot(4)
}

test "robots in the air don't grab each other" {
  var world = empty_canyon()
  world.throw(0, at(200.0, 0.0), Vector {})
  world.throw(1, at(225.0, 0.0), Vector {})
  run(edit world, 120)
  expect world.crew.tally().fallen == 2
}

test "a robot that lands gently on top rolls along, and grabs hold as it goes over the end" {
  var world = thrown_at_deck(at(140.0, 50.0), at(60.0, 0.0))
  while world.bodies[50].activity is :flying { run(edit world, 1) }
  expect world.crew.robots[50].left == :robot(4)
  expect world.bodies[50].position.x > 220.0
}

test "a robot that lands hard on top bounces" {
  var world = thrown_at_deck(at(160.0, 40.0), at(0.0, 600.0))
  run(edit world, 18)
  expect world.bodies[50].activity is :flying and world.bodies[50].position.y < 50.0
}

test "on a long deck, a robot stops rolling and grabs hold after about two seconds" {
  var world = empty_canyon()
  for id in 0..30 { pin(edit world, id, at(-600.0 + 30.0 * F64(id), -500.0)) }
  world.throw(50, at(-560.0, -540.0), Vector {})
  run(edit world, 100)
  expect world.bodies[50].activity is :flying
  run(edit world, 20)
  expect world.crew.robots[50].left is :robot(_)
}

test "a robot that meets a linked one is across if its middle is past the far lip, and else holds on" {
  (x, status) = each((399.0, Status.linked), (400.0, Status.across))
  var world = empty_canyon()
  pin(edit world, 0, at(380.0, -100.0))
  world.throw(1, at(x, -70.0), Vector {})
  run(edit world, 1)
  expect world.crew.robots[1].status == status and world.crew.robots[0].status == :linked
}

test "a robot that brushes the cavern's roof above the far ledge drops to the ledge" {
  var world = World(Site.fang.canyon())
  world.throw(0, at(560.0, -240.0), Vector {})
  run(edit world, 1)
  expect world.bodies[0].activity is :flying
  run(edit world, 120)
  expect world.crew.robots[0].status == :across
}
