import random { Rng }
import ./crew { Tally }
import ./picture/flag
import ./plans
import ./score
import ./support/games {
  aim_near, any_aim, come_to_rest, furthest, game_after, game_with_broken_route, play, right,
  thrown_by,
}
import ./support/referee { Refereed }
import ./support/scenes
import ./support/volleys {
  at_far_wall, heavy_high_road, heavy_long_drops, into_river, nine_volleys, strained_high_roads,
  swinging_long_drop,
}

test "a volley is ten robots" {
  var game = Game(:first_gap)
  play(edit game, into_river)
  expect game.world.crew.tally() == Tally { waiting: 90, linked: 0, across: 0, fallen: 10 }
  play(edit game, at_far_wall)
  expect game.world.crew.tally() == Tally { waiting: 80, linked: 10, across: 0, fallen: 10 }
}

test "a short volley is spread evenly over a full one's range, and a lone robot ignores the spread" {
  count = each(1..=10)
  thrown = thrown_by(with_line_of(Game(:first_gap), count), Aim(0, 50, 80))
  expect thrown.size == count

  // Half strength is 220 units a second, and this spread is a fifth of that either way.
  for place, body in thrown {
    speed = if count == 1 { 220.0 } else { 176.0 + 88.0 * F64(place) / F64(count - 1) }
    expect body.velocity.x.is_near(speed, 0.001)
  }
}

test "a volley of one is away for as long as it takes to throw a full one" {
  var game = game_after(:first_gap, nine_volleys)
  expect game.call_back(furthest(game.world, right))
  come_to_rest(edit game)
  play(edit game, into_river)
  expect game.world.line_size() == 1 and game.launch(Aim(0, 20, 0))

  start = copy game.world.tick
  while game.world.crew.tally().waiting > 0 { game.advance() }
  expect game.world.tick - start == 30
  expect game.world.crew.tally() == Tally { waiting: 0, linked: 20, across: 0, fallen: 80 }
  while game.phase == :launching { game.advance() }
  expect game.world.tick - start == 82
}

test "a second volley has to wait for the first" {
  var game = Game(:first_gap)
  expect game.launch(at_far_wall) and not game.launch(at_far_wall)
  expect game.volleys == 1
}

test "the game is over when there's nobody left to launch" {
  var game = Game(:first_gap)
  for _ in 0..10 { play(edit game, into_river) }
  expect game.phase == :over and not game.launch(into_river)
}

test "once a route exists, everyone in line crosses it, and the bridge follows" {
  var game = Game { site: :first_gap, world: scenes.short_cut() }
  while game.phase != :over { game.advance() }
  expect game.was_bridged and game.world.next_in_line() is none
  expect game.world.crew.tally().across == 100
}

test "whatever is launched, the bodies agree with the rules and the game comes to an end" {
  set_time_limit(3m)
  for seed in 0..10 {
    var played = Refereed(Site.all[seed % Site.all.size]), rng = random.new(seed)
    while played.game.phase != :over { played.play(any_aim(edit rng)) }
  }
}

// Half of the time, the player launches again while the bridge still sways.
fn any_patience(edit rng: Rng) -> Int {
  if rng.chance(0.5) { rng.below(90) } else { 3600 }
}

test "the same goes for a player who doesn't wait for the bridge to come to rest" {
  set_time_limit(3m)
  for seed in 0..10 {
    var played = Refereed(Site.all[seed % Site.all.size]), rng = random.new(seed)
    while played.game.phase != :over { played.play(any_aim(edit rng), patience: rng.below(30)) }
    expect played.launches_in_sway > 0
  }
}

// Volleys at the top of the far wall build a ramp there, which later ones roll over.
test "in every canyon, the rules hold for drawn volleys that pile up at the far lip" {
  set_time_limit(3m)
  site = each(Site.all)
  var rng = random.new(Int(site))
  for _ in 0..3 {
    var played = Refereed(site)
    at_lip = Aim(rng.between(25, 45), rng.between(94, 100), rng.below(35))
    while played.game.phase != :over { played.play(at_lip, any_patience(edit rng)) }
  }
}

// Volleys that are aimed anywhere seldom make a route, so these begin as a plan that does,
// and then stray a little from its last one or two.
fn play_near(site: Site, plan: [Aim], edit rng: Rng) -> Refereed {
  var played = Refereed(site)
  exact = plan.size - rng.between(1, 2)
  while played.game.phase != :over {
    planned = plan.get(played.game.volleys) else plan[plan.size - rng.between(1, 2)]
    stray = if played.game.volleys < exact { 0 } else { 5 }
    played.play(aim_near(planned, stray, edit rng), patience: any_patience(edit rng))
  }

  played
}

test "in every canyon, drawn games that make a route rescue the whole bridge" {
  set_time_limit(5m)
  site = each(Site.all)
  var rng = random.new(Int(site)), routes = 0
  for _ in 0..50 {
    played = play_near(site, plans.for_site(site), edit rng)
    expect played.unrescued() == []
    if played.game.was_bridged { routes += 1 }
    if routes == 5 { break }
  }

  expect routes == 5
}

// Plays the canyon's plan, and tears a grip now and then while the robots cross and unpick.
fn play_with_tears(site: Site, edit rng: Rng) -> Refereed {
  var played = Refereed(site)
  plan = plans.for_site(site)
  for planned in plan[..plan.size - 1] { played.play(planned) }
  played.launch(plan[plan.size - 1])
  for _ in 0..4 {
    for _ in 0..rng.below(400) { played.tick() }
    id = rng.choice(played.game.world.holders()) else break
    if played.game.phase is not :crossing | :unpicking { continue }
    overload(edit played.game, id, :left)
  }

  played.wait()
  while played.game.phase != :over { played.play(any_aim(edit rng), any_patience(edit rng)) }
  played
}

test "whichever grips tear on the way over, the rules hold and the game comes to an end" {
  set_time_limit(5m)
  var turns_after_a_route = 0, torn_in_unpicking = 0
  for seed in 0..20 {
    var rng = random.new(seed)
    played = play_with_tears(Site.all[seed % Site.all.size], edit rng)
    turns_after_a_route += played.turns_after_a_route
    torn_in_unpicking += played.torn_in_unpicking
  }

  expect turns_after_a_route > 0 and torn_in_unpicking > 0
}

test "a bridge of most of the crew climbs out without dropping anyone" {
  set_time_limit(2m)
  var played = Refereed(:long_drop)
  for volley in each(heavy_long_drops) { played.play(volley) }

  expect played.game.phase == :over
  expect played.game.world.crew.tally() == Tally { waiting: 0, linked: 0, across: 100, fallen: 0 }
}

// The referee fails a game that takes over a minute from its last launch.
test "a strained bridge isn't brought down by its own rescue" {
  set_time_limit(2m)
  var played = Refereed(:high_road)
  for volley in each(strained_high_roads) { played.play(volley) }

  expect played.game.phase == :over
  expect played.game.world.crew.tally() == Tally { waiting: 0, linked: 0, across: 100, fallen: 0 }
}

// Whether the route would last for ten seconds, if nobody left the bridge.
fn would_hold(take game: Game) -> Bool {
  game.next_departure = Int.max_value()
  for _ in 0..600 { game.advance() }
  game.world.routes_to(far_rock).has_way_from(:rock(near_rock))
}

test "drawn bridges that are strained, but would have held, are rescued whole" {
  set_time_limit(5m)
  volleys = each(strained_high_roads)
  var built = Refereed(:high_road), rng = random.new(0), bridges = 0
  for volley in volleys[..volleys.size - 1] { built.play(volley) }

  last = volleys[volleys.size - 1]
  for _ in 0..150 {
    var played = copy built
    played.launch(aim_near(last, 2, edit rng))
    while played.game.phase is :launching | :torn | :crossing { played.tick() }
    if played.game.phase != :unpicking or not would_hold(played.game) { continue }
    played.wait()
    expect played.unrescued() == []
    bridges += 1
    if bridges == 10 { break }
  }

  expect bridges == 10
}

test "drawn bridges of more than sixty robots are rescued whole" {
  set_time_limit(5m)
  (site, plan) = each(
    (Site.long_drop, heavy_long_drops[0]),
    (Site.long_drop, heavy_long_drops[1]),
    (Site.high_road, heavy_high_road),
  )

  var rng = random.new(plan.size), bridges = 0
  for _ in 0..50 {
    played = play_near(site, plan, edit rng)
    expect played.unrescued() == []
    if played.in_bridge.size > 60 { bridges += 1 }
    if bridges == 6 { break }
  }

  expect bridges == 6
}

test "a strained bridge that was launched into as it swayed is rescued whole too" {
  set_time_limit(2m)
  var played = Refereed(:high_road)
  for volley in strained_high_roads[0][..6] + [Aim(18, 50, 49)] { played.play(volley) }

  played.play(Aim(62, 22, 15), patience: 13)
  played.play(Aim(46, 85, 78))
  expect played.game.phase == :over
  expect played.game.world.crew.tally() == Tally { waiting: 0, linked: 0, across: 100, fallen: 0 }
}

// Keeping the route and pausing make this rare, but don't rule it out.
test "a bridge that tears as it unpicks drops some, and the rest still climb out" {
  set_time_limit(2m)
  var played = Refereed(:high_road)
  for volley in strained_high_roads[3][..8] + [Aim(14, 39, 94), Aim(25, 88, 45)] {
    played.play(volley)
  }

  expect played.game.phase == :over and played.unrescued().size == 18
  expect played.game.world.crew.tally() == Tally { waiting: 0, linked: 0, across: 82, fallen: 18 }
}

test "the last forty of a heavy bridge can swing off the far wall, and the rest still climb out" {
  set_time_limit(2m)
  var played = Refereed(:long_drop)
  for volley in swinging_long_drop[..9] { played.play(volley) }
  played.launch(swinging_long_drop[9])
  while played.game.world.crew.tally().linked > 40 { played.tick() }
  expect played.torn_in_unpicking == 0
  played.wait()
  expect played.game.world.crew.tally() == Tally { waiting: 0, linked: 0, across: 74, fallen: 26 }
}

test "the time spent aiming makes no difference" {
  var hasty = Game(:first_gap), patient = Game(:first_gap)
  for _ in 0..2 {
    play(edit hasty, at_far_wall)
    play(edit patient, at_far_wall)
    for _ in 0..77 { patient.advance() }
  }

  expect hasty.world.bodies.map(body => body.position)
    == patient.world.bodies.map(body => body.position)
}

test "a route that breaks puts the player back to aiming, with whoever is still in line" {
  var game = Game { site: :first_gap, world: scenes.short_cut() }
  for _ in 0..60 { game.advance() }
  expect game.phase == :crossing and not game.launch(into_river)

  for id in [5, 6] { overload(edit game, id, :left) }
  come_to_rest(edit game)
  expect game.phase == :aiming and game.world.crew.tally().waiting > 70
}

test "volleys that come after the first route don't count against par" {
  outcome = score.of(game_with_broken_route(), with_hints: false)
  expect outcome.volleys == 6 and outcome.meets(:par, :first_gap)
}

test "without a route, those on the far wall keep their places" {
  var game = Game(:first_gap)
  play(edit game, at_far_wall)
  for _ in 0..9 { play(edit game, Aim { ..into_river, strength: 58 }) }
  expect game.phase == :over and not game.was_bridged
  expect game.world.crew.tally() == Tally { waiting: 0, linked: 10, across: 0, fallen: 90 }
}

// Sums up a drawn game by its length, its figures and where everyone ended up.
fn summary_of_drawn_game(site: Site) -> (Int, Int, Int, Int) {
  var rng = random.new(Int(site))
  world = play_near(site, plans.for_site(site), edit rng).game.world
  places = world.bodies.sum(body => body.position.length().to_int() else panic("it's finite"))
  (world.tick, world.crew.tally().across, world.crew.tally().fallen, places)
}

// These are recorded, so they notice any change to how a game plays.
test summary_of_drawn_game {
  :first_gap => (4552, 95, 5, 42951)
  :needle    => (3124, 100, 0, 59400)
  :high_road => (2942, 1, 0, 30841)
  :long_drop => (3909, 98, 2, 54408)
  :fang      => (2311, 0, 0, 27476)
}

fn linked_beyond_flag(game: Game) -> Int {
  foot = flag.foot_in(game.world.canyon)
  game.world.holders().count(id => game.world.bodies[id].position.x > foot.x)
}

test "robots that roll onto the far ledge are across, and don't heap up there" {
  var game = game_after(:long_drop, [Aim(28, 95, 8); 3])
  early = game.world.crew.tally()
  expect early.waiting == 70 and early.across >= 1 and linked_beyond_flag(game) == 0
  for _ in 0..7 { play(edit game, Aim(28, 95, 8)) }
  expect game.phase == :over and linked_beyond_flag(game) == 0
  expect score.of(game, with_hints: false).across == game.world.crew.tally().across > early.across

  first_gap = game_after(:first_gap, [Aim(31, 100, 31); 3])
  expect first_gap.world.crew.tally().across > 4 and linked_beyond_flag(first_gap) == 0
}
