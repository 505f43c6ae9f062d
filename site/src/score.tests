fn bridged(across: Int, volleys: Int) -> Score { Score { across, volleys, was_bridged: true } }

test "there's a star for a route, one for everyone and one for par" {
  expect Score { across: 12, volleys: 4, was_bridged: false }.stars(:first_gap) == 0
  expect bridged(99, 6).stars(:first_gap) == 1
  expect bridged(99, 5).stars(:first_gap) == 2
  expect bridged(100, 6).stars(:first_gap) == 2
  expect bridged(100, 5).stars(:first_gap) == 3
}

test "the better score has more stars, then more across, then fewer volleys" {
  for (good, poor) in [
    (bridged(80, 5), bridged(99, 6)),
    (bridged(99, 8), bridged(98, 7)),
    (bridged(99, 5), bridged(40, 3)),
    (bridged(100, 3), bridged(100, 4)),
  ] {
    expect better(good, poor, :first_gap) == good and better(poor, good, :first_gap) == good
  }
}

fn mended(volleys_to_route: Int, volleys: Int) -> Score {
  Score { ..bridged(100, volleys), volleys_to_route }
}

test "par counts the volleys up to the first route, and a tie between records counts them all" {
  expect mended(5, 9).stars(:first_gap) == 3 and mended(6, 6).stars(:first_gap) == 2
  for (good, poor) in [(mended(5, 5), mended(3, 6)), (mended(3, 7), bridged(100, 6))] {
    expect better(good, poor, :first_gap) == good and better(poor, good, :first_gap) == good
  }
}

test "hints cost the par star and no other, and records are compared as ever" {
  hinted = Score { ..bridged(100, 3), with_hints: true }
  expect Goal.all.filter(goal => hinted.meets(goal, :first_gap)) == [Goal.route, :everyone]
  for (good, poor) in [(bridged(100, 5), hinted), (hinted, bridged(100, 6))] {
    expect better(good, poor, :first_gap) == good and better(poor, good, :first_gap) == good
  }
}
