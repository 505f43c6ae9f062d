import ./support/games { game_after }

const narrowing = Trial {
  aim: Aim(45, 50, 0),
  helps: true,
  makes_route: false,
  falls: 0,
  blocks: false,
  gap: 200.0,
}

test "a route comes first, then few falls, then a clear way past the fang, and then a narrow gap" {
  best_first = [
    Trial { ..narrowing, makes_route: true, blocks: true },
    Trial { ..narrowing, makes_route: true, falls: 9 },
    Trial { ..narrowing, gap: 150.0 },
    narrowing,
    Trial { ..narrowing, blocks: true, gap: 100.0 },
    Trial { ..narrowing, falls: 1, gap: 50.0 },
    Trial { ..narrowing, helps: false, gap: 20.0 },
  ]
  for place in 1..best_first.size {
    expect best_first[place - 1].rank() < best_first[place].rank()
  }
}

test "a volley that hangs from the fang blocks the way, and one on the needle or a high wall doesn't" {
  expect Trial(game_after(:fang, []), Aim(40, 100, 10)).blocks
  expect not Trial(game_after(:needle, []), Aim(35, 72, 20)).blocks
  expect not Trial(game_after(:high_road, []), Aim(45, 98, 5)).blocks
}
