// The game that's on the page, and everything that the player can do to it.
import worker
import ./advice
import ./aim { Aim }
import ./canyon { Site }
import ./hint as hints
import ./records
import ./sitting { Sitting }
import ./sound
import ./vector { Vector }
import ./world { Event, tick_seconds }

const fast_speed = 3.0

var sitting = Sitting()

pub var is_fast = false
pub var shows_help = false

// This is time that has passed, but is too short to have made a tick.
var spare_seconds = 0.0

// A call comes between ticks, so its event waits here for the next frame.
var calls_to_show = List<Event>()

// Counting the searches lets one that's ended and begun again within a frame start afresh.
var searches = 0

pub live game = @sitting.shown.game
pub live aim = @sitting.shown.aim
pub live latest_step = @sitting.shown.latest_step
pub live with_hints = @sitting.shown.with_hints
pub live outcome = @sitting.shown.score()
pub live is_watching = @sitting.is_watching
pub live site_set_aside = @sitting.set_aside?.game.site
pub live phase = @game.phase
pub live tally = @game.world.crew.tally()
pub live can_launch = @sitting.can_launch()
pub live can_undo = @sitting.can_take_back()
live asking = @sitting.requests.asking
pub live hint = @sitting.hint()
pub live is_choosing = @sitting.requests.calling == :choosing
pub live can_call_back = @sitting.can_call_back()
pub live advice_text = advice.for_sitting(@sitting)

pub fn visit(site: Site) { @sitting.visit(site) }
pub fn start_over() { @sitting.start_over() }

pub fn watch() {
  sound.prepare()
  @sitting.watch()
  @shows_help = false
}

pub fn set_aim(wanted: Aim) { @sitting.set_aim(wanted) }

pub fn launch() {
  if @can_launch { sound.prepare() }
  @sitting.launch()
}

pub fn ask_for_hint() {
  if @asking == :not_asked { @searches += 1 }
  @sitting.ask()
}

// If the worker's script can't be loaded, as when the connection has gone, the page does the work.
task look_for_hint {
  run while @asking == :looking
  restart on @searches

  asked_of = copy @game
  answer = await worker.run(() => hints.find(asked_of)) else hints.find(asked_of)
  @sitting.hear(answer)
}

pub fn toggle_choosing() {
  if @is_choosing { @sitting.end_choosing_or_refusal() } else { @sitting.start_choosing() }
}

pub fn end_choosing_or_refusal() { @sitting.end_choosing_or_refusal() }

pub fn choose(point: Vector, reach: F64) {
  position = @sitting.choose(point, reach) else return
  @calls_to_show.push(Event { kind: :call, position })
}

pub fn take_back() { @sitting.take_back() }
pub fn toggle_speed() { @is_fast = not @is_fast }
pub fn show_help(is_shown: Bool) { @shows_help = is_shown }

// Returns what happened meanwhile. The game waits while the player reads the help.
pub fn pass_time(seconds: F64) -> List<Event> {
  if @shows_help { return [] }
  var events = replace(edit @calls_to_show, [])
  @spare_seconds += if @is_fast { seconds * fast_speed } else { seconds }
  while @spare_seconds >= tick_seconds {
    @spare_seconds -= tick_seconds
    if @sitting.advance() is some(earned) { records.add(@sitting.shown.game.site, earned) }
    events.extend(@sitting.shown.game.world.events)
  }

  events
}
