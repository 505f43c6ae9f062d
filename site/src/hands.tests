import ./support/scenes { empty_canyon, hang, pin, run }
import ./vector { at }

test "a free hand takes a second companion, and both arms haul in" {
  var world = empty_canyon()
  pin(edit world, 0, at(180.0, 100.0))
  pin(edit world, 1, at(220.0, 100.0))
  hang(edit world, 2, at(200.0, 145.0), from: 0)
  run(edit world, 120)
  expect world.crew.robots[2].right == :robot(1)
  for id in 0..2 {
    expect world.bodies[2].position.distance_to(world.bodies[id].position).is_near(34.0, 1.0)
  }
}

test "an overloaded hand opens, and all who hung from it fall" {
  var world = empty_canyon()
  pin(edit world, 0, at(200.0, 0.0))
  for id in 1..4 {
    hang(edit world, id, at(200.0, 34.0 * F64(id)), from: id - 1)
  }

  world.bodies[2].left.load = grip_limit * 2.0
  run(edit world, 1)
  expect world.holders() == [0, 1] and world.flyers() == [2, 3]
  expect world.events.count(event => event.kind == :snap) == 1

  run(edit world, 120)
  expect world.crew.tally().fallen == 2
}

// Counts the grips that tear in a level girder, which is two robots deep and fixed at one end.
// It is high in the air, so that it has no ledge to come to rest on.
fn snaps_in_girder(size: Int) -> Int {
  var world = empty_canyon()
  for id in 0..size {
    position = at(-100.0 + 17.0 * F64(id), -1000.0 + 29.5 * F64(id % 2))
    if id < 2 {
      pin(edit world, id, position)
    } else {
      hang(edit world, id, position, from: id - 1)
      grab(edit world, id, :right, Handhold {
        hold: :robot(id - 2),
        point: world.bodies[id - 2].position,
      })
    }
  }

  run(edit world, 180)
  world.events.count(event => event.kind == :snap)
}

test "a short girder bears its own weight, and a long one tears" {
  expect snaps_in_girder(10) == 0 and snaps_in_girder(40) > 0
}

test "either hand bears 120 robots' weight, and past that it opens for a third of a second" {
  hand = each(Hand.all)
  var world = empty_canyon()
  pin(edit world, 0, at(200.0, 0.0))
  pin(edit world, 1, at(240.0, 0.0))
  world.bodies[0].arm(hand).load = 120.0
  advance(edit world)
  expect world.crew.robots[0].hold(hand) == :rock(0)

  world.bodies[0].arm(hand).load = 120.1
  run_hands(edit world, 18)
  expect world.crew.robots[0].hold(hand) == :nothing and world.holders() == [0, 1]
  run_hands(edit world, 1)
  expect world.crew.robots[0].hold(hand) == :robot(1)
}

// Without the physics, a load stays as the test has set it.
fn run_hands(edit world: World, ticks: Int) {
  for _ in 0..ticks {
    advance(edit world)
    world.tick += 1
  }
}
