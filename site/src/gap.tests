import ./canyon { Site }
import ./support/scenes { empty_canyon, hang, pin }
import ./vector { at }

test "with no bridge, the gap is as wide as the canyon" {
  expect of(empty_canyon()).width() == 400.0
}

test "the gap runs from the end of an arm to the other cliff, or to the end of the other arm" {
  var world = empty_canyon()
  pin(edit world, 0, at(10.0, 96.0), rock: near_rock)
  hang(edit world, 1, at(100.0, 96.0), from: 0)
  expect of(world) == Gap { near: at(100.0, 96.0), far: at(400.0, 96.0) }

  pin(edit world, 2, at(390.0, 136.0), rock: far_rock)
  hang(edit world, 3, at(130.0, 136.0), from: 2)
  expect of(world).width() == 50.0
}

test "robots on a pillar count only once they're joined to a side" {
  var world = World(Site.needle.canyon())
  pin(edit world, 0, at(280.0, 0.0), rock: 2)
  expect of(world).width() == 570.0

  hang(edit world, 1, at(10.0, 0.0), from: 0)
  world.crew.grab(1, :right, :rock(near_rock))
  expect of(world).width() == 290.0
}
