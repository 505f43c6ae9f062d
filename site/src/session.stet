// The game that's on the page, and everything that the player can do to it.
import ./aim { Aim }
import ./canyon { Site }
import ./game { Game }
import ./plans
import ./records
import ./score
import ./world { tick_seconds }

pub var game = Game(:first_gap)
pub var aim = plans.for_site(:first_gap)[0]

// This is time that has passed, but is too short to have made a tick.
var spare_seconds = 0.0

pub live phase = @game.phase
pub live tally = @game.world.crew.tally()

pub fn visit(site: Site) {
  @game = Game(site)
  @aim = plans.for_site(site)[0]
}

pub fn start_over() { visit(@game.site) }

pub fn set_aim(wanted: Aim) { @aim = wanted }

pub fn launch() { @game.launch(@aim) }

pub fn pass_time(seconds: F64) {
  @spare_seconds += seconds
  while @spare_seconds >= tick_seconds {
    @spare_seconds -= tick_seconds
    advance()
  }
}

fn advance() {
  was_over = @game.phase == :over
  @game.advance()
  if @game.phase == :over and not was_over { records.add(@game.site, score.of(@game)) }
}
