import ./canyon { Site }
import ./world { Arm, Body }

fn run(edit world: World, ticks: Int) {
  for _ in 0..ticks { advance(edit world) }
}

// A chain that hangs straight down from a point in the middle of the gap.
fn hanging_chain(length: Int, hand: Hand = :left) -> World {
  var world = World(Site.first_gap.canyon())
  for id in 0..length {
    world.crew.grab(id, hand, if id == 0 { :rock(0) } else { :robot(id - 1) })
    world.bodies[id] = Body { activity: :holding, position: at(200.0, 26.0 * F64(id + 1)) }
    world.bodies[id].arm(hand) = Arm { length: 26.0, spot: at(200.0, 0.0) }
  }

  world
}

test "a thrown robot follows a parabola" {
  var world = World(Site.first_gap.canyon())
  world.throw(0, at(50.0, 0.0), at(200.0, -300.0))
  run(edit world, 30)
  expect world.bodies[0].position.distance_to(at(150.0, -75.0)) < 0.5
}

test "each hand in a chain bears the robots below it" {
  hand = each(Hand.all)
  var world = hanging_chain(5, hand)
  run(edit world, 240)
  for id in 0..5 {
    expect world.bodies[id].arm(hand).load.is_near(F64(5 - id), 0.05)
  }
}

test "rock stops a robot, however fast it comes" {
  var world = World(Site.first_gap.canyon())
  world.throw(0, at(400.0, 100.0), at(800.0, 0.0))
  for _ in 0..20 {
    advance(edit world)
    expect not world.canyon.rocks[1].contains(world.bodies[0].position)
  }

  expect world.bodies[0].velocity.x < 0.0
}

test "a climber's weight is borne by the robot that it's on, and by those above" {
  var world = hanging_chain(3)
  world.bodies[50].activity = :climbing(:robot(1))
  run(edit world, 240)
  for id, load in [4.0, 3.0, 1.0] { expect world.bodies[id].left.load.is_near(load, 0.05) }
}
