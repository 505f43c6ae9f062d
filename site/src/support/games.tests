// Games for tests to start from, and what they ask of them.
import ../canyon { Site, near_rock }
import ../game { overload }
import ../grips { Hand, RobotId }
import ../plans
import ../vector { Vector }
import ../world { Body, World }
import ./volleys { into_river }

// The game is left at rest.
pub fn game_after(site: Site, volleys: [Aim]) -> Game {
  var game = Game(site)
  come_to_rest(edit game)
  for volley in volleys { play(edit game, volley) }
  game
}

// Makes a route with First Gap's plan, and tears it from the near wall once this few are in line.
pub fn game_with_torn_route(in_line: Int) -> Game {
  var game = Game(:first_gap)
  for planned in plans.for_site(:first_gap) {
    expect not game.was_bridged and game.launch(planned)
    while not game.is_at_rest() and not game.was_bridged { game.advance() }
  }

  while game.world.bodies.count(body => body.activity is :queuing) > in_line { game.advance() }
  for id in game.world.holders() {
    for hand in Hand.all {
      if game.world.crew.robots[id].hold(hand) == :rock(near_rock) { overload(edit game, id, hand) }
    }
  }

  come_to_rest(edit game)
  game
}

// The first route is made by the third volley, and the game ends after the sixth.
pub fn game_with_broken_route() -> Game {
  var game = game_with_torn_route(in_line: 22)
  while game.phase != :over { play(edit game, into_river) }
  game
}

// Each robot that a launch throws, as it is one tick later.
pub fn thrown_by(take game: Game, aim: Aim) -> List<Body> {
  var thrown = List<Body>()
  expect game.launch(aim)
  while game.phase == :launching {
    next = game.world.next_in_line() else break
    game.advance()
    if game.world.bodies[next].activity is not :queuing { thrown.push(game.world.bodies[next]) }
  }

  thrown
}

pub const down = Vector { y: 1.0 }
pub const right = Vector { x: 1.0 }

// The linked robot that's furthest in this direction.
pub fn furthest(world: World, direction: Vector) -> RobotId {
  world.holders().max_by(id => (5000.0 + world.bodies[id].position.dot(direction)).ordered_bits())
    else panic("somebody is linked")
}
