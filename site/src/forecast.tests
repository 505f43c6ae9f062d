import random
import ./aim { Aim, muzzle, volley_size }
import ./canyon { Site }
import ./game { Game, with_line_of }
import ./support/games { any_aim, play, thrown_by }
import ./support/scenes { run, short_cut }
import ./world { Body }

test "a lone robot ends up where its forecast says" (site: Site, aim: Aim) {
  var world = World(site.canyon())
  forecast = of_throw(world, aim.velocity(0, out_of: volley_size))
  world.throw(0, muzzle, aim.velocity(0, out_of: volley_size))
  while world.bodies[0].activity is :flying { run(edit world, 1) }
  expect world.bodies[0].position.distance_to(forecast.end) < 0.001
  expect (forecast.landing == :river) == (world.crew.robots[0].status == :fallen)
}

test "a forecast stops at the bridge" {
  forecast = of_throw(short_cut(), Aim(60, 65, 0).velocity(0, out_of: volley_size))
  expect forecast.landing == :bridge and 57.0 < forecast.end.y < 70.0
}

test "a throw gets clear of a robot that's just within reach behind the muzzle" {
  var world = scenes.empty_canyon()
  scenes.pin(edit world, 0, muzzle + Vector { x: -42.0 })
  expect of_throw(world, Aim(0, 60, 0).velocity(0, out_of: volley_size)).landing == :river
}

// Flies a robot through a world that stands still, until it grabs, starts to roll or falls.
fn first_meeting(world: World, flyer: Body) -> Body {
  id = world.next_in_line() else panic("somebody is in line")
  var alone = World(world.canyon)
  alone.bodies[id] = flyer
  loop {
    var met = copy world
    met.bodies[id] = alone.bodies[id]
    flight.advance(edit met)
    if met.bodies[id].activity is not :flying or met.bodies[id].rolled > 0 { return met.bodies[id] }
    physics.advance(edit alone)
  }
}

// One bridge in three is a heap that reaches the launcher.
test "the forecast marks just the robots that are thrown, each where it first meets something" {
  set_time_limit(3m)
  for seed in 0..15 {
    var rng = random.new(seed), built = Game(Site.all[seed % Site.all.size])
    for _ in 0..rng.between(0, 6) {
      play(edit built, if seed % 3 == 0 { Aim(75, 20, 0) } else { any_aim(edit rng) })
      if built.phase != :aiming { break }
    }

    if built.phase != :aiming { continue }
    for in_line in 1..=12 {
      world = with_line_of(built, in_line).world
      wanted = any_aim(edit rng)
      marks = of_volley(world, wanted)
      thrown = thrown_by(with_line_of(Game(built.site), in_line), wanted)
      expect marks.size == thrown.size and thrown.size == min(in_line, 10)
      for place, mark in marks {
        met = first_meeting(world, thrown[place])
        expect met.position.distance_to(mark.end) < 0.001
        expect (mark.landing == :river) == (met.activity is :afloat(_))
      }
    }
  }
}
