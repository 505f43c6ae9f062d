// The game that's on the page, and everything that the player can do to it.
import extra/undo
import ./aim { Aim }
import ./canyon { Site }
import ./game { Game }
import ./plans
import ./records
import ./score
import ./sound
import ./world { Event, tick_seconds }

const fast_speed = 3.0

pub var game = Game(:first_gap)
pub var aim = plans.for_site(:first_gap)[0]

pub var is_fast = false
pub var shows_help = false

// While this is true the page plays the canyon's plan, and the player only looks on.
pub var is_watching = false

// Each step is the game as it was just before a volley.
var history = undo.History<Game>.new()

// This is time that has passed, but is too short to have made a tick.
var spare_seconds = 0.0

pub live phase = @game.phase
pub live tally = @game.world.crew.tally()
pub live can_launch = @phase == :aiming and not @is_watching
pub live can_undo = @history.can_undo()

pub fn visit(site: Site) {
  @game = Game(site)
  @aim = plans.for_site(site)[0]
  @history.clear()
  @is_watching = false
}

pub fn start_over() { visit(@game.site) }

pub fn watch() {
  sound.prepare()
  start_over()
  @is_watching = true
  @shows_help = false
}

pub fn set_aim(wanted: Aim) {
  if not @is_watching { @aim = wanted }
}

pub fn launch() {
  if not @can_launch { return }
  sound.prepare()
  @history.record(copy @game)
  @game.launch(@aim)
}

pub fn take_back() { @history.undo(edit @game) }
pub fn toggle_speed() { @is_fast = not @is_fast }
pub fn show_help(is_shown: Bool) { @shows_help = is_shown }

// Returns what happened meanwhile. The game waits while the player reads the help.
pub fn pass_time(seconds: F64) -> List<Event> {
  if @shows_help { return [] }
  var events = List<Event>()
  @spare_seconds += if @is_fast { seconds * fast_speed } else { seconds }
  while @spare_seconds >= tick_seconds {
    @spare_seconds -= tick_seconds
    advance()
    events.extend(@game.world.events)
  }

  events
}

// A score is saved as soon as nobody is left to move, since the player may not wait for the result.
fn advance() {
  earlier_phase = copy @game.phase
  @game.advance()
  if @is_watching {
    follow_plan()
  } else if @game.phase is :settling | :over and @game.phase != earlier_phase {
    records.add(@game.site, score.of(@game))
  }
}

// The next aim is on show for as long as the bridge takes to come to rest.
fn follow_plan() {
  if @game.phase != :aiming { return }
  @aim = plans.for_site(@game.site).get(@game.volleys) else return
  if @game.is_at_rest() { @game.launch(@aim) }
}
