// The game that's on the page, and everything that the player can do to it.
import ./aim { Aim, nearest_aim }
import ./game { Game }
import ./world { tick_seconds }

pub var game = Game(:first_gap)
pub var aim = Aim { angle: 15, strength: 98, spread: 0 }

// This is time that has passed, but is too short to have made a tick.
var spare_seconds = 0.0

pub live phase = @game.phase
pub live tally = @game.world.crew.tally()

pub fn set_aim(angle: Int, strength: Int, spread: Int) {
  @aim = nearest_aim(angle, strength, spread)
}

pub fn launch() { @game.launch(@aim) }

pub fn pass_time(seconds: F64) {
  @spare_seconds += seconds
  while @spare_seconds >= tick_seconds {
    @spare_seconds -= tick_seconds
    @game.advance()
  }
}
