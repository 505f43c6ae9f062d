// The game that's on the page, and everything that the player can do to it.
import extra/undo
import ./aim { Aim }
import ./canyon { Site }
import ./game { Game }
import ./plans
import ./records
import ./score
import ./world { tick_seconds }

const fast_speed = 3.0

pub var game = Game(:first_gap)
pub var aim = plans.for_site(:first_gap)[0]

pub var is_fast = false

// Each step is the game as it was just before a volley.
var history = undo.History<Game>.new()

// This is time that has passed, but is too short to have made a tick.
var spare_seconds = 0.0

pub live phase = @game.phase
pub live can_undo = @history.can_undo()
pub live tally = @game.world.crew.tally()

pub fn visit(site: Site) {
  @game = Game(site)
  @history.clear()
  @aim = plans.for_site(site)[0]
}

pub fn start_over() { visit(@game.site) }

pub fn set_aim(wanted: Aim) { @aim = wanted }

pub fn launch() {
  if @game.phase != :aiming { return }
  @history.record(copy @game)
  @game.launch(@aim)
}

pub fn take_back() { @history.undo(edit @game) }

pub fn toggle_speed() { @is_fast = not @is_fast }

pub fn pass_time(seconds: F64) {
  @spare_seconds += if @is_fast { seconds * fast_speed } else { seconds }
  while @spare_seconds >= tick_seconds {
    @spare_seconds -= tick_seconds
    advance()
  }
}

fn advance() {
  was_over = @game.phase == :over
  @game.advance()
  if @game.phase == :over and not was_over { records.add(@game.site, score.of(@game)) }
}
