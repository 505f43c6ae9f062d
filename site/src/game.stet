// One attempt at a canyon, a tick at a time. The same volleys always give the same game.
import ./aim { Aim, muzzle, volley_size }
import ./canyon { Site }
import ./flight
import ./hands
import ./joining
import ./physics
import ./world { World }

const ticks_between_throws = 9

pub type Phase = aiming | launching | over

data Volley { aim: Aim, thrown: Int = 0, next_tick: Int }

pub type Game {
  pub readonly site: Site,
  pub readonly world: World,
  pub readonly volleys: Int = 0,
  volley: Volley? = none,
}

pub fn Game.new(site: Site) -> Game { Game { site, world: World(site.canyon()) } }

pub fn Game.phase(self) -> Phase {
  if @volley is not none or not @world.flyers().is_empty() { return :launching }
  if @world.next_in_line() is none { :over } else { :aiming }
}

// Starts a volley, unless this isn't the time for one.
pub fn Game.launch(edit self, aim: Aim) -> ignorable Bool {
  if @phase() != :aiming { return false }
  @volley = Volley { aim, next_tick: @world.tick }
  @volleys += 1
  true
}

pub fn Game.advance(edit self) {
  @world.events.clear()
  @throw_next()
  physics.advance(edit @world)
  flight.advance(edit @world)
  hands.advance(edit @world)
  joining.advance(edit @world)
  @world.tick += 1
}

fn Game.throw_next(edit self) {
  volley = @volley else return
  if @world.tick < volley.next_tick { return }
  if @world.next_in_line() is some(id) {
    @world.throw(id, muzzle, volley.aim.velocity(volley.thrown))
    @world.report(:launch, id)
  }

  next = Volley {
    ..volley,
    thrown: volley.thrown + 1,
    next_tick: @world.tick + ticks_between_throws,
  }

  @volley = if next.thrown < volley_size { next } else { none }
}
