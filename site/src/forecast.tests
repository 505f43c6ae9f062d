import ./aim { Aim, muzzle }
import ./canyon { Site }
import ./support/scenes { run, short_cut }

test "a lone robot ends up where its forecast says" (site: Site, aim: Aim) {
  var world = World(site.canyon())
  forecast = of_throw(world, aim.velocity(0))
  world.throw(0, muzzle, aim.velocity(0))
  while world.bodies[0].activity is :flying { run(edit world, 1) }
  expect world.bodies[0].position.distance_to(forecast.end) < 0.001
  expect (forecast.landing == :river) == (world.crew.robots[0].status == :fallen)
}

test "a forecast stops at the bridge" {
  forecast = of_throw(short_cut(), Aim(60, 65, 0).velocity(0))
  expect forecast.landing == :bridge and 57.0 < forecast.end.y < 70.0
}

test "a throw gets clear of a robot that's just within reach behind the muzzle" {
  var world = scenes.empty_canyon()
  scenes.pin(edit world, 0, muzzle + Vector { x: -42.0 })
  expect of_throw(world, Aim(0, 60, 0).velocity(0)).landing == :river
}
