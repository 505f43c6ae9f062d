// Plays whole games, and checks every tick against the one before. It works out who can reach what
// in its own slow way, and shares none of the game's searches.
import ../aim { Aim }
import ../canyon { Site, far_rock, near_rock, river_level }
import ../crew { grip_limit }
import ../game { Game }
import ../grips { Hand, Robot, RobotId, Roster, Status, crew_size }
import ../score
import ../world { Happening, World }

// The counts let a test make sure that its games got as far as it meant them to.
pub data Refereed {
  game: Game,
  launches: Int = 0,
  launches_in_sway: Int = 0,
  launches_at_first_route: Int? = none,
  turns_after_a_route: Int = 0,
  volunteers: Int = 0,
  torn_in_unpicking: Int = 0,
  in_bridge: List<RobotId> = [],  // These had a way across as the first of them volunteered.
}

pub fn Refereed.new(site: Site) -> Refereed { Refereed { game: Game(site) } }

const minute = 3600

pub fn Refereed.play(edit self, aim: Aim, patience: Int = minute) {
  @launch(aim)
  @wait(patience)
}

pub fn Refereed.launch(edit self, aim: Aim) {
  if @game.volleys > 0 and not @game.is_at_rest() { @launches_in_sway += 1 }
  expect @game.launch(aim)
  @launches += 1
}

// A call is carried out just when the rest can do without the robot, and moves nobody else.
pub fn Refereed.call_back(edit self, id: RobotId) -> Bool {
  before = copy @game
  var rest = copy before.world.crew.robots
  rest[id] = Robot {}
  for edit robot in rest {
    for hand in Hand.all {
      if robot.hold(hand) == :robot(id) { robot.set_hold(hand, :nothing) }
    }
  }

  reaches = List.filled_by(before.world.canyon.rocks.size, rock => reach_from(rest, rock))
  can_go = before.world.holders()
    .all(other => { other == id or reaches.any(reach => reach.robots[other]) })

  expect @game.call_back(id) == can_go
  if not can_go {
    expect @game == before
    return false
  }

  check_bodies(@game.world)
  expect @game.world.crew.robots == rest and @game.world.bodies[id].activity is :queuing
  for other, body in @game.world.bodies {
    expect other == id or body.position == before.world.bodies[other].position
  }

  true
}

// Plays until the next volley can go, which mustn't take more than a minute. The player then waits
// for the bridge to come to rest, but for no more than `patience` ticks.
pub fn Refereed.wait(edit self, patience: Int = minute) {
  var waited = 0
  for _ in 0..minute {
    @tick()
    if @game.phase == :aiming { waited += 1 }
    if @game.is_at_rest() or waited > patience { break }
  }

  expect @game.phase is :aiming | :over
  expect @game.is_at_rest() or waited > patience
  if @game.phase == :over {
    check_ending(@game)
    @check_score()
  }

  if @game.phase == :aiming and @game.was_bridged { @turns_after_a_route += 1 }
}

pub fn Refereed.tick(edit self) {
  before = copy @game.world.crew.robots
  was_bridged = copy @game.was_bridged
  was_launching = @game.phase == :launching

  // A robot in the air can grab hold and volunteer within one tick.
  could_volunteer = @game.world.ids_where(body => body.activity is :holding | :flying)
  flyers = @game.world.flyers()
  @game.advance()
  world = @game.world
  check_bodies(world)
  for id in flyers { check_flyer(world, id, before) }
  expect @game.was_bridged or not was_bridged
  expect was_launching or @game.phase != :launching
  if @game.was_bridged and not was_bridged { @launches_at_first_route = @launches }
  volunteers = world.climbers().filter(id => could_volunteer.has(id))
  expect volunteers.size <= 1 and volunteers.size == count_of(world, :volunteer)
  if world.crew.robots == before and volunteers.is_empty() {
    expect @game.was_bridged == was_bridged
    return
  }

  var torn = 0
  for id, robot in world.crew.robots {
    if robot != before[id] { check_change(world, id, before[id], flyers.has(id)) }
    if before[id].status == :linked and robot.status != :linked and not volunteers.has(id) {
      expect world.bodies[id].activity is :flying and count_of(world, :snap) > 0
      torn += 1
    }
  }

  if volunteers.is_empty() {
    expect @game.was_bridged == (was_bridged or has_route(world.crew.robots))
    expect @game.is_bridged == has_route(world.crew.robots)
  } else {
    expect @game.was_bridged and not world.bodies.any(body => body.activity is :queuing)
  }

  // Only a tear may cost a robot of the bridge its way to the far side.
  if count_of(world, :snap) == 0 and was_bridged {
    had_way = reach_from(before, far_rock).robots
    has_way = reach_from(world.crew.robots, far_rock).robots
    for id in 0..crew_size { expect has_way[id] or not had_way[id] or volunteers.has(id) }
  }

  if @volunteers == 0 and not volunteers.is_empty() {
    has_way = reach_from(world.crew.robots, far_rock).robots
    @in_bridge = volunteers + world.holders().filter(id => has_way[id])
  }

  if @volunteers > 0 { @torn_in_unpicking += torn }
  @volunteers += volunteers.size
}

// Those who were in the bridge when it began to unpick, and aren't across.
pub fn Refereed.unrescued(self) -> List<RobotId> {
  @in_bridge.filter(id => @game.world.crew.robots[id].status != :across)
}

// Each star is earned just when its words on the page are true, and every volley is counted.
fn Refereed.check_score(self) {
  outcome = score.of(@game, with_hints: false)
  site = @game.site
  expect outcome.volleys == @launches
  expect outcome.meets(:route, site) == (@launches_at_first_route is not none)
  expect outcome.meets(:everyone, site)
    == @game.world.bodies.all(body => body.activity is :arrived(_, _))
  expect outcome.meets(:par, site)
    == (@launches_at_first_route is some(count) and count <= site.par)
}

fn count_of(world: World, kind: Happening) -> Int {
  world.events.count(event => event.kind == kind)
}

// The bodies have to tell the same story as the crew.
fn check_bodies(world: World) {
  for id, body in world.bodies {
    expect world.crew.robots[id].status == match body.activity {
      :queuing | :flying | :climbing(_) => Status.waiting
      :holding => Status.linked
      :arrived(_, _) => Status.across
      :afloat(_) => Status.fallen
    }

    expect body.position.length() < 2000.0
    expect max(body.left.load, body.right.load) <= grip_limit
    if body.activity is :holding {
      expect not world.canyon.rocks.any(rock => rock.contains(body.position))
    }
  }
}

// Anywhere but above the far ledge, a flyer isn't across. If it's still in the air it's above the
// river, and can't have brushed rock unless it's dazed.
fn check_flyer(world: World, id: RobotId, before: Roster) {
  body = world.bodies[id]
  offset = body.position - world.canyon.far_lip
  if offset.x >= 0.0 and offset.y <= 0.0 { return check_flyer_above_ledge(world, id, before) }
  expect body.activity is not :arrived(_, _)
  if body.activity is not :flying { return }
  expect body.position.y <= river_level
  if body.dazed_until < world.tick {
    expect world.canyon.rocks.all(rock => rock.nearest(body.position).gap >= 30.0)
  }
}

// It never takes hold, and is across just when it meets the ledge or a linked robot. One that has
// only just taken hold may have done so before this robot's turn, or after.
fn check_flyer_above_ledge(world: World, id: RobotId, before: Roster) {
  body = world.bodies[id]
  touching = world.ids_where(other => other.position.distance_to(body.position) < 43.0)
  has_met = world.canyon.far_lip.y - body.position.y < 30.0
    or touching.any(other => before[other].status == :linked)
  if body.activity is :arrived(_, _) {
    expect has_met or touching.any(other => world.crew.robots[other].status == :linked)
  } else {
    expect body.activity is :flying and not has_met
  }
}

// Nobody arrives, falls or takes hold from a distance, or changes again after arriving or falling.
fn check_change(world: World, id: RobotId, was: Robot, was_flying: Bool) {
  robot = world.crew.robots[id]
  position = world.bodies[id].position
  expect was.status is :waiting | :linked
  if robot.status == :fallen { expect position.y > river_level }
  if robot.status == :across and not was_flying {
    offset = position - world.canyon.far_lip

    // A climber may still be stepping down from the shoulders of a robot that stands on the ledge.
    expect offset.x >= 0.0 and -56.0 < offset.y <= 0.0
  }

  for hand in Hand.all {
    if robot.hold(hand) == was.hold(hand) { continue }
    match robot.hold(hand) {
      :nothing => continue
      :rock(rock) => expect world.canyon.rocks[rock].nearest(position).gap < 30.0
      :robot(other) => expect world.bodies[other].position.distance_to(position) < 54.0
    }

    expect world.bodies[id].dazed_until < world.tick
  }
}

// Nobody is left waiting, and once there has been a route, nobody who could cross is left hanging.
fn check_ending(game: Game) {
  expect game.world.crew.tally().waiting == 0
  expect not game.was_bridged or not reach_from(game.world.crew.robots, far_rock).robots.has(true)
}

pub fn has_route(robots: Roster) -> Bool { reach_from(robots, far_rock).rocks.has(near_rock) }

data Reach { robots: List<Bool>, rocks: Set<Int> }

// Spreads out from a rock along every grip, until that adds nothing.
fn reach_from(robots: Roster, start: Int) -> Reach {
  var reach = Reach { robots: List.filled(crew_size, false), rocks: Set.of([start]) }
  loop {
    size = reach.robots.count(is_reached => is_reached) + reach.rocks.size
    for id, robot in robots {
      for hand in Hand.all {
        match robot.hold(hand) {
          :nothing => continue
          :rock(rock) => if reach.robots[id] or reach.rocks.has(rock) {
            reach.robots[id] = true
            reach.rocks.add(rock)
          }
          :robot(other) => if reach.robots[id] or reach.robots[other] {
            reach.robots[id] = true
            reach.robots[other] = true
          }
        }
      }
    }

    if size == reach.robots.count(is_reached => is_reached) + reach.rocks.size { return reach }
  }
}
