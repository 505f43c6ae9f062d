import random
import ./aim { Aim }
import ./canyon { Site }
import ./crew { Tally }
import ./plans
import ./score
import ./support/games {
  come_to_rest, down, furthest, game_after, game_with_torn_route, play, right,
}
import ./support/referee { Refereed }
import ./support/scenes { empty_canyon, hang, pin }
import ./support/volleys { at_far_wall, into_river, nine_volleys, onto_near_lip, opening_volley }
import ./vector { at }

test "the nearest linked robot within reach is chosen, and never a loose one" {
  var world = empty_canyon()
  pin(edit world, 3, at(100.0, 100.0))
  pin(edit world, 7, at(130.0, 100.0))
  world.throw(9, at(114.0, 100.0), Vector {})
  expect nearest_linked(world, at(114.0, 100.0), 24.0) == 3
  expect nearest_linked(world, at(116.0, 100.0), 24.0) == 7
  expect nearest_linked(world, at(100.0, 124.0), 24.0) == 3
  expect nearest_linked(world, at(100.0, 124.5), 24.0) is none
  expect nearest_linked(world, Vector {}, 24.0) is none
}

test "a robot stays for as long as another hangs by it" {
  var world = empty_canyon()
  pin(edit world, 0, at(10.0, 100.0))
  hang(edit world, 1, at(10.0, 134.0), from: 0)
  before = copy world
  expect not send_to_line(edit world, 0) and world == before
  expect send_to_line(edit world, 1) and send_to_line(edit world, 0)
  expect world == empty_canyon()
}

test "a robot that's called back is in line at once, and the bridge settles without it" {
  var game = game_after(:first_gap, [opening_volley])
  expect game.call_back(furthest(game.world, down)) and not game.is_at_rest()
  expect game.world.crew.tally() == Tally { waiting: 91, linked: 8, across: 1, fallen: 0 }
  come_to_rest(edit game)
  expect game.world.crew.tally() == Tally { waiting: 91, linked: 8, across: 1, fallen: 0 }
  expect game.volleys == 1 and game.phase == :aiming
}

test "nobody is called back while a volley is in the air" {
  var game = game_after(:first_gap, [opening_volley])
  game.launch(onto_near_lip)
  before = copy game
  expect not game.call_back(furthest(game.world, down)) and game == before
}

test "a robot is called back from the fang as from a wall, and a whole volley can be" {
  var game = game_after(:fang, [Aim(40, 85, 10)])
  expect game.world.holders().count(id => game.world.bodies[id].position.x < 350.0) == 3
  for _ in 0..10 {
    expect game.call_back(furthest(game.world, down))
    come_to_rest(edit game)
  }

  expect game.world.crew.tally().waiting == 100 and game.volleys == 1
}

test "a robot that's called back makes an eleventh volley by itself" {
  var game = game_after(:first_gap, nine_volleys)
  expect game.world.crew.tally() == Tally { waiting: 10, linked: 10, across: 0, fallen: 80 }
  expect game.call_back(furthest(game.world, right))
  for in_line in [11, 1] {
    come_to_rest(edit game)
    expect game.world.crew.tally().waiting == in_line and game.launch(into_river)
  }

  come_to_rest(edit game)
  expect game.phase == :over and game.volleys == 11 and game.world.crew.tally().waiting == 0
}

test "calls cost no star" {
  var game = game_after(:first_gap, [at_far_wall])
  for _ in 0..10 {
    expect game.call_back(furthest(game.world, down))
    come_to_rest(edit game)
  }

  for planned in plans.for_site(:first_gap) { play(edit game, planned) }
  outcome = score.of(game, with_hints: false)
  expect outcome.volleys == 4 and outcome.stars(:first_gap) == 3
}

test "a robot can be called back after a route has broken" {
  var game = game_with_torn_route(in_line: 22)
  waiting = game.world.crew.tally().waiting
  expect game.call_back(furthest(game.world, down))
  come_to_rest(edit game)
  expect game.phase == :aiming and game.world.crew.tally().waiting == waiting + 1
}

// The calls are for anybody in the bridge, and half of them don't wait for it to come to rest.
test "whoever is called and whenever, the rules hold and the game comes to an end" {
  set_time_limit(5m)
  var calls = 0, refusals = 0, routes = 0
  for seed in 0..15 {
    site = Site.all[seed % Site.all.size]
    plan = plans.for_site(site)
    var played = Refereed(site), rng = random.new(seed)
    while played.game.phase != :over {
      patience = if rng.chance(0.5) { rng.below(30) } else { 3600 }
      if played.game.volleys < 8
          and rng.chance(0.6)
          and rng.choice(played.game.world.holders()) is some(id) {
        if played.call_back(id) { calls += 1 } else { refusals += 1 }
        played.wait(patience)
      } else {
        played.play(plan[min(played.game.volleys, plan.size - 1)], patience)
      }
    }

    if played.game.was_bridged { routes += 1 }
  }

  expect calls > 50 and refusals > 0 and routes > 0
}
