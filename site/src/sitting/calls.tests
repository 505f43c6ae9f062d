import ../advice
import ../grips { RobotId }
import ../support/games { down, furthest, game_after, right }
import ../support/volleys { closing_volley, hanging_by_one, onto_near_lip, torn_by_a_call }

fn Sitting.call(edit self, id: RobotId) -> Bool {
  @start_choosing()
  @click_on(id)
}

test "taking back a call gives exactly the game before it, whether that was at rest or swaying" {
  var sitting = after_volleys(1)
  sitting.set_aim(onto_near_lip)
  sitting.launch()
  sitting.wait_to_aim()
  _ = sitting.run(each(0, 30, 500))
  var uncalled = copy sitting
  expect sitting.call(furthest(sitting.shown.game.world, down))
  expect sitting.shown.aim == onto_near_lip and sitting.requests.calling == :not_calling
  _ = sitting.run(each(0, 500))
  sitting.take_back()
  expect sitting.snapshot() == uncalled.snapshot()

  sitting.take_back()
  uncalled.take_back()
  expect sitting.snapshot() == uncalled.snapshot()
}

test "over a thousand volleys and calls can all be taken back" {
  set_time_limit(3m)
  var sitting = after_volleys(0), steps = 0
  start = sitting.snapshot()
  sitting.set_aim(onto_near_lip)
  while steps <= 1100 {
    if sitting.can_call_back() {
      expect sitting.shown.game.world.holders().any(id => sitting.call(id))
    } else {
      sitting.launch()
      sitting.wait_to_aim()
    }

    steps += 1
  }

  for _ in 0..steps { sitting.take_back() }
  expect sitting.snapshot() == start and not sitting.can_take_back()
}

test "a call is refused if others hang by the robot, and nobody else is taken in its place" {
  var sitting = Sitting()
  sitting.shown.game = game_after(:first_gap, hanging_by_one)
  before = copy sitting.shown
  sitting.start_choosing()
  expect sitting.choose(before.game.world.bodies[99].position, reach: 100.0) is none
  expect sitting.requests.calling == :refused(:holds_others_up) and sitting.shown == before
}

test "a call can tear a strained bridge, and the next is refused while robots are in the air" {
  var sitting = Sitting()
  sitting.shown.game = game_after(:high_road, torn_by_a_call)
  whole = sitting.snapshot()
  expect sitting.call(89)
  sitting.start_choosing()
  while sitting.can_launch() and not sitting.shown.game.is_at_rest() { _ = sitting.advance() }
  torn = copy sitting.shown
  expect not sitting.click_on(furthest(torn.game.world, right))
  expect sitting.requests.calling == :refused(:robots_in_the_air) and sitting.shown == torn

  _ = sitting.come_to_rest()
  expect sitting.shown.game.world.crew.tally().fallen == 3
  sitting.take_back()
  expect sitting.snapshot() == whole
}

type Errand = choosing | refused | looking

test "a tear is announced whatever the player is in the middle of, and only while it lasts" {
  (errand, reply) = each(
    (Errand.choosing, "Choose a robot to call back."),
    (Errand.refused, "There's no linked robot there."),
    (Errand.looking, "Looking for a volley…"),
  )

  var sitting = Sitting()
  sitting.shown.game = game_after(:high_road, torn_by_a_call)
  expect sitting.call(89)
  if errand == :looking { sitting.ask() } else { sitting.start_choosing() }
  if errand == :refused { _ = sitting.choose(Vector { y: -900.0 }, reach: 24.0) }
  while sitting.can_launch() and not sitting.shown.game.is_at_rest() { _ = sitting.advance() }
  expect not sitting.can_launch()
  while not sitting.can_launch() {
    expect advice.for_sitting(sitting) == "The bridge has torn! {reply}"
    _ = sitting.advance()
  }

  expect advice.for_sitting(sitting) == reply
}

test "a bridge that sags into a route ends the choosing" {
  var sitting = about_to_sag_into_route()
  sitting.start_choosing()
  while not sitting.shown.game.was_bridged {
    expect sitting.requests.calling == :choosing
    _ = sitting.advance()
  }

  expect sitting.requests.calling == :not_calling
}

test "choosing ends a search for free, and asking ends the choosing" {
  var sitting = after_volleys(2)
  sitting.ask()
  sitting.start_choosing()
  sitting.hear(sitting.answer_with(closing_volley))
  expect sitting.requests.calling == :choosing and sitting.shown.aim == onto_near_lip
  expect sitting.requests.asking == :not_asked and not sitting.shown.with_hints

  sitting.ask()
  expect sitting.requests.calling == :not_calling and sitting.requests.asking == :looking
}

test "a hint outlasts a refused call, but is dropped by one that's carried out" {
  var sitting = after_volleys(2)
  sitting.ask()
  sitting.hear(sitting.answer_with(closing_volley))
  sitting.start_choosing()
  expect sitting.choose(Vector { y: -200.0 }, reach: 24.0) is none
  expect sitting.hint()?.aim == closing_volley

  expect sitting.call(furthest(sitting.shown.game.world, down))
  expect sitting.hint() is none and sitting.shown.aim == closing_volley and sitting.shown.with_hints
  _ = sitting.come_to_rest()
  sitting.ask()
  expect sitting.requests.asking == :looking
}
