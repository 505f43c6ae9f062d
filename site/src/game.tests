import random
import ./crew { Tally }
import ./referee { Refereed }
import ./scenes

fn play(edit game: Game, aim: Aim) {
  expect game.launch(aim)
  while not game.is_at_rest() { game.advance() }
}

const at_far_wall = Aim { angle: 15, strength: 98, spread: 0 }
const into_river = Aim { angle: 60, strength: 65, spread: 0 }

test "a volley is ten robots" {
  var game = Game(:first_gap)
  play(edit game, into_river)
  expect game.world.crew.tally() == Tally { waiting: 90, linked: 0, across: 0, fallen: 10 }
  play(edit game, at_far_wall)
  expect game.world.crew.tally() == Tally { waiting: 80, linked: 10, across: 0, fallen: 10 }
}

test "a second volley has to wait for the first" {
  var game = Game(:first_gap)
  expect game.launch(at_far_wall) and not game.launch(at_far_wall)
  expect game.volleys == 1
}

test "the game is over when there's nobody left to launch" {
  var game = Game(:first_gap)
  for _ in 0..10 { play(edit game, into_river) }
  expect game.phase == :over and not game.launch(into_river)
}

test "once a route exists, everyone in line crosses it, and the bridge follows" {
  var game = Game { site: :first_gap, world: scenes.short_cut() }
  while game.phase != :over { game.advance() }
  expect game.was_bridged and game.world.next_in_line() is none
  expect game.world.crew.tally().across == 100
}

test "whatever is launched, the bodies agree with the rules and the game comes to an end" {
  set_time_limit(3m)
  for seed in 0..10 {
    var played = Refereed(Site.all[seed % Site.all.size]), rng = random.new(seed)
    while played.game.phase != :over {
      played.play(aim.nearest_aim(rng.below(76), rng.between(20, 100), rng.below(101)))
    }
  }
}

test "a bridge that tears as it unpicks drops some, and the rest still climb out" {
  set_time_limit(2m)
  var played = Refereed(:long_drop)
  for (angle, strength, spread) in [
    (32, 100, 1),
    (32, 34, 22),
    (12, 58, 22),
    (18, 97, 0),
    (12, 87, 16),
    (14, 61, 26),
    (16, 88, 34),
    (18, 64, 24),
  ] {
    played.play(aim.nearest_aim(angle, strength, spread))
  }

  expect played.game.phase == :over and played.game.was_bridged
  expect played.torn_in_unpicking == 41
  expect played.game.world.crew.tally() == Tally { waiting: 0, linked: 0, across: 62, fallen: 38 }
}

test "the time spent aiming makes no difference" {
  var hasty = Game(:first_gap), patient = Game(:first_gap)
  for _ in 0..2 {
    play(edit hasty, at_far_wall)
    play(edit patient, at_far_wall)
    for _ in 0..77 { patient.advance() }
  }

  expect hasty.world.bodies.map(body => body.position)
    == patient.world.bodies.map(body => body.position)
}

test "a route that breaks puts the player back to aiming, with whoever is still in line" {
  var game = Game { site: :first_gap, world: scenes.short_cut() }
  for _ in 0..60 { game.advance() }
  expect game.phase == :crossing and not game.launch(into_river)

  for id in [5, 6] { game.world.bodies[id].left.load = 10.0 * crew.grip_limit }
  while not game.is_at_rest() { game.advance() }
  expect game.phase == :aiming and game.world.crew.tally().waiting > 70
}

test "without a route, those on the far wall keep their places" {
  var game = Game(:first_gap)
  play(edit game, at_far_wall)
  for _ in 0..9 { play(edit game, Aim { ..into_river, strength: 58 }) }
  expect game.phase == :over and not game.was_bridged
  expect game.world.crew.tally() == Tally { waiting: 0, linked: 10, across: 0, fallen: 90 }
}
