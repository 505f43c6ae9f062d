// One attempt at a canyon, a tick at a time. Nothing in it is random.
import ./aim { Aim, muzzle, volley_size }
import ./calls
import ./canyon { Site, far_rock, near_rock }
import ./chains { is_connected }
import ./climbing
import ./crew { Crew }
import ./flight
import ./grips { Hand, RobotId, crew_size }
import ./hands
import ./joining
import ./physics
import ./routes { Routes }
import ./unpicking
import ./ways
import ./world { World }

const ticks_between_throws = 9
const ticks_between_climbers = 7

// The bridge is at rest once nothing has happened for a while and it has all but stopped swaying.
const settling_ticks = 90
const resting_speed = 5.0
const longest_sway = 400

// In `torn` a tear has put robots in the air, and not a volley. In `settling` there's nobody left
// to move, but the bridge might yet sag into a route.
pub type Phase = aiming | launching | torn | crossing | unpicking | settling | over

// The launcher goes through a full volley's turns, however few robots it has. A short volley is
// thrown in the first `size` of them, and the rest are empty, so every volley keeps the same pace.
data Volley { aim: Aim, size: Int, turn: Int = 0, next_tick: Int }
const turns_in_volley = volley_size

pub type Game {
  pub readonly site: Site,
  pub readonly world: World,
  pub readonly phase: Phase = :aiming,
  pub readonly volleys: Int = 0,
  pub readonly was_bridged: Bool = false,
  pub readonly is_bridged: Bool = false,  // There was a route once the latest grips had changed.
  pub readonly volleys_to_route: Int = 0,
  volley: Volley? = none,
  next_departure: Int = 0,
  quiet_ticks: Int = 0,
}
  // What each body is doing agrees with how the crew counts it.
  claim @world.is_consistent()
  // A robot that's across is safe for good, and one that has fallen never comes back.
  claim every method {
    every id in 0..crew_size {
      was = (old @world).crew.robots[id].status
      if was is :across | :fallen { @world.crew.robots[id].status == was }
    }
  }
  // A robot leaves the bridge only by volunteering, which it may be called to do, or because the
  // loads of this tick's physics leave it with no chain of sound grips to rock.
  claim every pub method {
    every id in 0..crew_size {
      if (old @world).crew.robots[id].status == :linked
          and @world.crew.robots[id].status != :linked {
        (Crew.volunteer(id: id) returned true
            and (calls.send_to_line(id: id) returned true
              or (@was_bridged and not @world.has_line())))
          or any physics.advance(moved) returned _ {
            moved.crew == (old @world).crew and not is_connected(moved.sound_grips(), id)
          }
      }
    }
  }
  // A hand that the physics overloads is open by the end of the tick.
  claim every pub method {
    every physics.advance(moved) returned _ {
      every id in 0..crew_size, hand: Hand {
        if moved.crew.robots[id].status == :linked and moved.is_overloaded(id, hand) {
          @world.crew.robots[id].hold(hand) == :nothing
        }
      }
    }
  }
  // No loose robot takes hold above the far ledge.
  claim every pub method {
    every physics.advance(moved) returned _ {
      every id in 0..crew_size {
        if moved.crew.robots[id].status == :waiting and moved.is_above_far_ledge(id) {
          @world.crew.robots[id].status != :linked
        }
      }
    }
  }
  // No route is ever missed, or forgotten, and none is made up.
  claim if @world.has_route() { @was_bridged }
  claim every pub method {
    @was_bridged
      == (old @was_bridged or any change_grips(gripped) returned _ { gripped.has_route() })
  }
  claim every pub method {
    every change_grips(gripped) returned _ { @is_bridged == gripped.has_route() }
  }
  claim if @is_bridged { @was_bridged }
  // Every volley counts toward the first route until there has been one, and none does afterward.
  claim @was_bridged or @volleys_to_route == @volleys
  claim every pub method {
    @volleys_to_route == if old @was_bridged { old @volleys_to_route } else { @volleys }
  }
  // Only a launch puts a volley in the air.
  claim if @volley is not none { @phase == :launching }
  claim every pub method {
    if @phase == :launching and old @phase != :launching { @volleys == old @volleys + 1 }
  }
  // The game isn't over while anyone is loose, or could still be rescued.
  claim if @phase == :over { is_finished(@world, @was_bridged) }

spec fn is_finished(world: World, was_bridged: Bool) -> Bool {
  every id in 0..crew_size {
    status = world.crew.robots[id].status
    status != :waiting
      and not (status == :linked and was_bridged and world.has_way_across(:robot(id)))
  }
}

pub fn Game.new(site: Site) -> Game { Game { site, world: World(site.canyon()) } }

// Starts a volley, unless this isn't the time for one.
pub fn Game.launch(edit self, aim: Aim) -> ignorable Bool {
  claim never uses calls.send_to_line

  if @phase != :aiming { return false }
  @volley = Volley { aim, size: @world.next_volley_size(), next_tick: @world.tick }
  @volleys += 1
  if not @was_bridged { @volleys_to_route += 1 }
  @phase = :launching
  @quiet_ticks = 0
  true
}

// Puts a linked robot back in line, unless this isn't the time for that or others hang by it.
pub fn Game.call_back(edit self, id: RobotId) -> Bool {
  claim result == (old @phase == :aiming and Crew.volunteer(id: id) returned true)
  claim if old @phase == :aiming { Crew.volunteer(id: id) called }
  claim if result {
    @world.bodies[id].activity is :queuing and not @is_at_rest()
  } else {
    identical(self, old self)
  }

  // A call drops nobody else, and leaves alone everything that the stars go by.
  claim every other in 0..crew_size {
    other == id or @world.crew.robots[other].status == (old @world).crew.robots[other].status
  }

  claim @volleys == old @volleys and @volleys_to_route == old @volleys_to_route
  claim @was_bridged == old @was_bridged and @phase == old @phase

  if @phase != :aiming or not calls.send_to_line(edit @world, id) { return false }
  @quiet_ticks = 0
  true
}

// Nothing moves in a game that's at rest, so it doesn't matter how long the player takes to aim.
pub fn Game.is_at_rest(self) -> Bool {
  if @quiet_ticks < settling_ticks { return false }
  @quiet_ticks >= longest_sway or @world.sways_slower_than(resting_speed)
}

// The events of a tick are only for show.
pub fn Game.differs_only_in_time(self, other: Game) -> Bool {
  other == Game {
    ..self,
    world: World { ..@world, tick: other.world.tick, events: other.world.events },
  }
}

pub fn Game.advance(edit self) {
  claim never uses Crew.volunteer except [unpicking.release_one]
  claim if old @is_at_rest() {
    identical(self, Game {
      ..old self,
      world: World { ..old @world, tick: @world.tick, events: @world.events },
    }) and @is_at_rest()
  }

  @world.events.clear()
  if @phase != :over and not @is_at_rest() { @move_everyone() }
  @world.tick += 1
}

fn Game.move_everyone(edit self) {
  proved require @phase != :over

  @throw_next()
  physics.advance(edit @world)
  change_grips(edit @world)

  // The rest of the tick goes by this one search. A volunteer may yet break the route, and that
  // shows in the next tick's.
  routes = @world.routes_to(far_rock)
  @is_bridged = routes.has_way_from(:rock(near_rock))
  if @is_bridged { @was_bridged = true }
  @follow(routes)
}

// Flyers land, overloaded hands open, free hands take hold, and parts that touch are joined.
fn change_grips(edit world: World) {
  spec moved = old world
  proved require world.is_consistent()
  claim world.is_consistent()
  claim every id in 0..crew_size {
    if moved.crew.robots[id].status is :across | :fallen { world.carries_on(moved, id) }
  }

  claim every id in 0..crew_size {
    if moved.crew.robots[id].status == :linked and is_connected(moved.sound_grips(), id) {
      world.crew.robots[id].status == :linked
    }
  }

  claim every id in 0..crew_size, hand: Hand {
    if moved.crew.robots[id].status == :linked and moved.is_overloaded(id, hand) {
      world.crew.robots[id].hold(hand) == :nothing
    }
  }

  claim every id in 0..crew_size {
    if moved.crew.robots[id].status == :waiting and moved.is_above_far_ledge(id) {
      world.crew.robots[id].status != :linked
    }
  }

  flight.advance(edit world)
  proof chains.stays_connected(moved.sound_grips(), world.sound_grips())
  hands.advance(edit world)
  joining.advance(edit world)
}

// Moves the climbers along the routes, and sends off the next.
fn Game.follow(edit self, routes: Routes) {
  proved require @phase != :over and routes.fits(@world.crew)
  claim every id in 0..crew_size {
    if (old @world).crew.robots[id].status == :linked and @world.crew.robots[id].status != :linked {
      Crew.volunteer(id: id) returned true and @was_bridged and not @world.has_line()
    }
  }

  claim @world.adds_no_grips(old @world) and @was_bridged == old @was_bridged

  climbing.advance(edit @world, routes)
  proof ways.same_ways((old @world).crew.robots, @world.crew.robots, far_rock)
  @send_next(routes)
  @update_phase(routes)
}

fn Game.update_phase(edit self, routes: Routes) {
  proved require routes.fits(@world.crew) or @world.has_climbers()
  claim identical(@world, old @world) and @was_bridged == old @was_bridged

  @phase = @phase_given(routes)
  is_quiet = @phase is :aiming | :settling and @world.events.is_empty()
  @quiet_ticks = if is_quiet { @quiet_ticks + 1 } else { 0 }
  if @phase == :settling and @is_at_rest() { @phase = :over }
}

// The routes are out of date if a robot has just volunteered, but then that one is climbing.
fn Game.phase_given(self, routes: Routes) -> Phase {
  proved require routes.fits(@world.crew) or @world.has_climbers()
  claim result != :over
  claim if result == :settling { is_finished(@world, @was_bridged) }

  if @volley is not none { return :launching }
  has_line = @world.next_in_line() is not none
  has_climbers = not @world.climbers().is_empty()
  has_flyers = not @world.flyers().is_empty()
  if @was_bridged and not has_line {
    if has_climbers or has_flyers { return :unpicking }
    return if unpicking.rescuable(@world, routes).is_empty() { :settling } else { :unpicking }
  }

  if has_climbers or @is_bridged { return :crossing }
  if has_flyers {
    return if @phase == :launching { :launching } else { :torn }
  }

  if has_line { :aiming } else { :settling }
}

// The line goes first, and then the bridge itself.
fn Game.send_next(edit self, routes: Routes) {
  proved require @phase != :over and routes.fits(@world.crew)

  if @volley is not none or not @was_bridged or @world.tick < @next_departure { return }
  if @world.next_in_line() is some(id) {
    if not @is_bridged { return }
    climbing.leave_line(edit @world, id)
  } else {
    if unpicking.should_pause(@world, @world.tick - @next_departure) { return }
    if not unpicking.release_one(edit @world, routes) { return }
  }

  @next_departure = @world.tick + ticks_between_climbers
}

fn Game.throw_next(edit self) {
  proved require @phase != :over

  volley = @volley else return
  if @world.tick < volley.next_tick { return }
  if @world.next_in_line() is some(id) {
    @world.throw(id, muzzle, volley.aim.velocity(volley.turn, out_of: volley.size))
    @world.report(:launch, id)
  }

  next = Volley { ..volley, turn: volley.turn + 1, next_tick: @world.tick + ticks_between_throws }
  @volley = if next.turn < turns_in_volley { next } else { none }
}
