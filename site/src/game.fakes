// What tests do to a game that no player can. Only the game's own module may change its world, so
// these can't be in support/ with the other helpers.

// The game goes on with just this many in line, and the rest of the line in the river.
pub fn with_line_of(take game: Game, count: Int) -> Game {
  line = game.world.ids_where(body => body.activity is :queuing)
  for id in line[count..] { game.world.fall(id) }
  game
}

// Loads a hand so heavily that the next tick tears it open.
pub fn overload(edit game: Game, id: RobotId, hand: Hand) {
  game.world.bodies[id].arm(hand).load = 10.0 * crew.grip_limit
}
