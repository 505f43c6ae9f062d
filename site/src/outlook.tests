import ./support/games { game_after, game_with_torn_route }
import ./support/volleys { at_far_wall, closing_volley, into_river, two_volleys }

test "an outlook ends at rest, and counts only the robots that fall from now on" {
  game = game_after(:first_gap, [into_river])
  lost = of(game, into_river)
  expect lost.falls == 10 and lost.then.is_at_rest() and not lost.then.is_bridged
  linked = of(game, at_far_wall)
  expect linked.falls == 0 and linked.then.world.holders().size == 10
}

test "an outlook ends as the route is made, before anyone has walked over it" {
  ahead = of(game_after(:first_gap, two_volleys), closing_volley)
  expect ahead.then.is_bridged and ahead.then.world.crew.tally().across == 1
}

test "a route that has broken isn't taken for one that the volley makes" {
  game = game_with_torn_route(in_line: each(22, 5))
  expect game.was_bridged and game.phase == :aiming
  expect not of(game, into_river).then.is_bridged
}
