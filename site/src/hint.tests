import random
import ./canyon { Site }
import ./game { with_line_of }
import ./gap
import ./support/games { any_aim, come_to_rest, game_after, game_with_torn_route, play }
import ./support/referee { has_route }
import ./support/volleys { heavy_high_road, into_river, opening_volley, two_volleys }
import ./world { World }

fn bridge(world: World) -> List<(Int, F64, F64)> {
  world.holders().map(id => (id, world.bodies[id].position.x, world.bodies[id].position.y))
}

// Waits, launches a hint as it's offered, and checks that it comes true. The game is left at rest.
fn launch_as_offered(edit game: Game, offered: Outlook, wait_ticks: Int) {
  before = copy game.world
  for _ in 0..wait_ticks { game.advance() }
  expect game.launch(offered.aim)
  while not game.is_at_rest() and not has_route(game.world.crew.robots) { game.advance() }

  expect has_route(game.world.crew.robots) == offered.then.is_bridged
  expect game.world.crew == offered.then.world.crew
  expect bridge(game.world) == bridge(offered.then.world)
  expect game.world.crew.tally().fallen == before.crew.tally().fallen + offered.falls
  expect offered.then.is_bridged or gap.of(game.world).width() < gap.of(before).width()
  come_to_rest(edit game)
}

// Follows hints until there's a route or none is offered, with a different wait before each.
fn follow_hints(edit game: Game) {
  while not game.was_bridged {
    offered = find(game).hint else return
    launch_as_offered(edit game, offered, wait_ticks: game.volleys % 3 * 1001)
  }
}

test "following hints from the start makes a route within par, and gets at least 90 across" {
  set_time_limit(10m)
  site = each(Site.all)
  var game = game_after(site, [])
  follow_hints(edit game)
  expect game.was_bridged and game.volleys <= site.par and game.world.crew.tally().across >= 90
}

test "hints finish a copy of the solution that's one notch off" {
  set_time_limit(5m)
  var game = game_after(:first_gap, two_volleys + [Aim(15, 68, 25)])
  tally = game.world.crew.tally()
  expect (tally.waiting, tally.linked, tally.across) == (70, 29, 1) and not game.was_bridged
  follow_hints(edit game)
  expect game.was_bridged and game.volleys <= 7 and game.world.crew.tally().across >= 90
}

test "hints make a route from a lopsided bridge, a long one and a heavy one" {
  set_time_limit(10m)
  (start, waiting, linked) = each(
    (game_after(:first_gap, [opening_volley; 5]), 50, 28),
    (
      game_after(:long_drop, [Aim(35, 99, 0), Aim(30, 31, 20), Aim(15, 60, 20), Aim(20, 90, 0)]),
      60,
      40,
    ),
    (game_after(:high_road, heavy_high_road[..7]), 30, 70),
  )

  var game = copy start
  tally = game.world.crew.tally()
  expect (tally.waiting, tally.linked) == (waiting, linked) and not game.was_bridged
  follow_hints(edit game)
  expect game.was_bridged
}

test "a last volley isn't suggested just for narrowing the gap" {
  set_time_limit(2m)
  expect find(game_after(:first_gap, [into_river; 8])).hint is not none
  expect find(game_after(:first_gap, [into_river; 9])).hint is none
}

test "a short last volley gets a hint that closes a small gap, and it comes true" {
  set_time_limit(5m)
  nearly = game_after(:needle, [Aim(5, 33, 10), Aim(35, 72, 20), Aim(30, 80, 5), Aim(47, 100, 27)])
  var game = with_line_of(nearly, each(1, 2, 5, 9))
  offered = find(game).hint else panic("there's a hint")
  launch_as_offered(edit game, offered, wait_ticks: 0)
  expect game.was_bridged
}

test "hints mend a broken route, and come true then too" {
  set_time_limit(5m)
  var game = game_with_torn_route(in_line: 50)
  while game.phase == :aiming {
    offered = find(game).hint else break
    launch_as_offered(edit game, offered, wait_ticks: 5000)
  }

  expect game.phase == :over and game.world.crew.tally().across == 100
}

// The whole bridge hangs from the far wall, and nine can't reach it from the near one.
test "a last volley that can't mend a broken route isn't suggested" {
  set_time_limit(2m)
  expect find(game_with_torn_route(in_line: 5)).hint is none
}

test "in drawn games, every hint comes true, and following them nearly always makes a route" {
  set_time_limit(10m)
  site = each(Site.all)
  var rng = random.new(Int(site)), routes = 0
  for _ in 0..3 {
    var game = Game(site)
    for _ in 0..rng.between(1, 3) { play(edit game, any_aim(edit rng)) }
    follow_hints(edit game)
    if game.was_bridged { routes += 1 }
  }

  expect routes >= 2
}

test "a bridge gets the same hint while it sways, at rest and long afterward" {
  set_time_limit(5m)
  var game = Game(:first_gap)
  game.launch(opening_volley)
  while game.phase != :aiming { game.advance() }
  expect not game.is_at_rest()
  early = find(game).hint else panic("there's a hint")
  for _ in 0..10_000 { game.advance() }
  late = find(game).hint else panic("there's a hint")
  expect early.aim == late.aim and bridge(early.then.world) == bridge(late.then.world)
}
