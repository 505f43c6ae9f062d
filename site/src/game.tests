import ./crew { Tally }
import ./scenes

fn play(edit game: Game, aim: Aim) {
  expect game.launch(aim)
  while not game.is_at_rest() { game.advance() }
}

const at_far_wall = Aim { angle: 15, strength: 98, spread: 0 }
const into_river = Aim { angle: 60, strength: 65, spread: 0 }

test "a volley is ten robots" {
  var game = Game(:first_gap)
  play(edit game, into_river)
  expect game.world.crew.tally() == Tally { waiting: 90, linked: 0, across: 0, fallen: 10 }
  play(edit game, at_far_wall)
  expect game.world.crew.tally() == Tally { waiting: 80, linked: 10, across: 0, fallen: 10 }
}

test "a second volley has to wait for the first" {
  var game = Game(:first_gap)
  expect game.launch(at_far_wall) and not game.launch(at_far_wall)
  expect game.volleys == 1
}

test "the game is over when there's nobody left to launch" {
  var game = Game(:first_gap)
  for _ in 0..10 { play(edit game, into_river) }
  expect game.phase == :over and not game.launch(into_river)
}

test "once a route exists, everyone in line crosses it, and the bridge follows" {
  var game = Game { site: :first_gap, world: scenes.short_cut() }
  while game.phase != :over { game.advance() }
  expect game.was_bridged and game.world.next_in_line() is none
  expect game.world.crew.tally().across == 100
}
