import ./crew { Tally }

fn play(edit game: Game, aim: Aim) {
  expect game.launch(aim)
  while game.phase() == :launching { game.advance() }
}

const at_far_wall = Aim { angle: 35, strength: 98, spread: 0 }
const into_river = Aim { angle: 60, strength: 65, spread: 0 }

test "a volley is ten robots" {
  var game = Game(:first_gap)
  play(edit game, into_river)
  expect game.world.crew.tally() == Tally { waiting: 90, linked: 0, across: 0, fallen: 10 }
  play(edit game, at_far_wall)
  expect game.world.crew.tally() == Tally { waiting: 80, linked: 10, across: 0, fallen: 10 }
}

test "a second volley has to wait for the first" {
  var game = Game(:first_gap)
  expect game.launch(at_far_wall) and not game.launch(at_far_wall)
  expect game.volleys == 1
}

test "the game is over when there's nobody left to launch" {
  var game = Game(:first_gap)
  for _ in 0..10 { play(edit game, into_river) }
  expect game.phase() == :over and not game.launch(into_river)
}
