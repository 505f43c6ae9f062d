import ../support/games { game_with_torn_route }
import ../support/volleys { closing_volley, into_river, onto_near_lip }

test "an answer waits for the bridge to come to rest, and only then moves the aim and marks the game" {
  var sitting = after_volleys(0)
  sitting.launch()
  sitting.wait_to_aim()
  sitting.ask()
  sitting.hear(sitting.answer_with(onto_near_lip))
  expect not sitting.shown.game.is_at_rest()
  while not sitting.shown.game.is_at_rest() {
    expect sitting.requests.asking == :looking and sitting.hint() is none
    expect sitting.shown.aim != onto_near_lip and not sitting.shown.with_hints
    _ = sitting.advance()
  }

  expect sitting.hint()?.aim == onto_near_lip and sitting.shown.aim == onto_near_lip
  expect sitting.shown.with_hints and sitting.shown.game.volleys == 1
}

test "asking again answers at once, until the game has changed" {
  var sitting = after_volleys(2)
  sitting.ask()
  sitting.hear(sitting.answer_with(closing_volley))
  sitting.start_over()
  sitting.take_back()
  sitting.set_aim(into_river)
  _ = sitting.run(500)
  sitting.ask()
  expect sitting.hint()?.aim == closing_volley and sitting.shown.aim == closing_volley

  sitting.take_back()
  sitting.ask()
  expect sitting.requests.asking == :looking
}

test "a bridge that sags into a route ends the search, for free" {
  var sitting = about_to_sag_into_route()
  sitting.ask()
  sitting.hear(hint.find(sitting.shown.game))
  expect sitting.requests.asking == :looking
  while not sitting.shown.game.was_bridged { _ = sitting.advance() }
  expect sitting.requests.asking == :not_asked
  expect sitting.come_to_rest().last()?.stars(:needle) == 3
}

test "a hint after the first route is free" {
  set_time_limit(2m)
  var sitting = Sitting()
  sitting.shown.game = game_with_torn_route(in_line: 22)
  sitting.ask()
  sitting.hear(hint.find(sitting.shown.game))
  expect sitting.hint() is not none and not sitting.shown.with_hints

  var scores = List<Score>()
  while sitting.can_launch() {
    sitting.launch()
    scores.extend(sitting.come_to_rest())
  }

  expect scores.last()?.meets(:par, :first_gap) == true
}
