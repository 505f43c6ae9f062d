import ./canyon { Site }
import ./support/scenes { empty_canyon, pin }
import ./vector { at }

fn is_bridged(world: World) -> Bool { world.routes_to(1).has_way_from(:rock(0)) }

fn two_full_handed_robots(apart: F64) -> World {
  var world = empty_canyon()
  pin(edit world, 0, at(180.0, 100.0), rock: 0)
  pin(edit world, 1, at(180.0 + apart, 100.0), rock: 1)
  world
}

test "two parts join when they touch, though every hand is full" {
  var world = two_full_handed_robots(40.0)
  advance(edit world)
  expect is_bridged(world) and world.crew.robots[0].holds(:rock(0))
}

test "they don't join from out of reach" {
  var world = two_full_handed_robots(60.0)
  advance(edit world)
  expect not is_bridged(world)
}

test "a part that touches the other wall grabs it" {
  var world = empty_canyon()
  pin(edit world, 0, at(385.0, 100.0), rock: 0)
  advance(edit world)
  expect is_bridged(world)
}

test "a robot doesn't open one gap to close another, but leaves that to one who can" {
  var world = World(Site.needle.canyon())
  world.throw(0, at(120.0, 0.0), at(0.0, 0.0))
  hands.grab(edit world, 0, :left, Handhold { hold: :rock(0), point: at(0.0, 0.0) })
  hands.grab(edit world, 0, :right, Handhold { hold: :rock(2), point: at(262.0, 76.0) })
  pin(edit world, 1, at(160.0, 0.0), rock: 1)
  advance(edit world)
  expect world.crew.robots[0].holds(:rock(0)) and world.crew.robots[0].holds(:rock(2))
  expect world.crew.robots[1].holds(:robot(0)) and world.crew.robots[1].holds(:rock(1))
}
