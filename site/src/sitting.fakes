// What the tests of the sitting and of its parts share.
import ./attempt { Snapshot }
import ./grips { RobotId }
import ./plans

fn Sitting.run(edit self, ticks: Int) -> List<Score> {
  var scores = List<Score>()
  for _ in 0..ticks {
    if @advance() is some(earned) { scores.push(earned) }
  }

  scores
}

fn Sitting.come_to_rest(edit self) -> List<Score> {
  var scores = List<Score>()
  while not @shown.game.is_at_rest() { scores.extend(@run(1)) }
  scores
}

// The bridge may still be swaying afterward.
fn Sitting.wait_to_aim(edit self) {
  while not @can_launch() { _ = @advance() }
}

// Plays the first volleys of a canyon's plan, each from rest.
fn after_volleys(count: Int, site: Site = :first_gap) -> Sitting {
  var sitting = Sitting()
  sitting.visit(site)
  _ = sitting.come_to_rest()
  for planned in plans.for_site(site)[..count] {
    sitting.set_aim(planned)
    sitting.launch()
    _ = sitting.come_to_rest()
  }

  sitting
}

// The player can aim again, but the bridge will make a route by itself as it settles.
fn about_to_sag_into_route() -> Sitting {
  var sitting = after_volleys(3, site: :needle)
  sitting.set_aim(Aim(39, 100, 21))
  sitting.launch()
  sitting.wait_to_aim()
  sitting
}

// This stands in for the search, which is slow.
fn Sitting.answer_with(self, proposed: Aim) -> Answer {
  var game = copy @shown.game
  while not game.is_at_rest() and not game.is_bridged { game.advance() }
  Answer(game, proposed)
}

fn Sitting.click_on(edit self, id: RobotId) -> Bool {
  @choose(copy @shown.game.world.bodies[id].position, reach: 1.0) is not none
}

// All that taking back has to restore.
fn Sitting.snapshot(self) -> Snapshot {
  Snapshot { game: @shown.game, latest_step: @shown.latest_step }
}
