// Plays games without a page. The programs in slow/ use these too, and can't import a .tests file.
import random { Rng }
import ../aim { Aim, nearest_aim }
import ../game { Game }

pub fn come_to_rest(edit game: Game) {
  while not game.is_at_rest() { game.advance() }
}

// Launches a volley, and leaves the game at rest.
pub fn play(edit game: Game, aim: Aim) {
  if not game.launch(aim) { panic("this isn't the time for a volley") }
  come_to_rest(edit game)
}

pub fn any_aim(edit rng: Rng) -> Aim { Aim(rng.below(76), rng.between(20, 100), rng.below(101)) }

// Each setting is moved by up to `stray`, either way.
pub fn aim_near(aim: Aim, stray: Int, edit rng: Rng) -> Aim {
  nearest_aim(
    aim.angle + rng.between(-stray, stray),
    aim.strength + rng.between(-stray, stray),
    aim.spread + rng.between(-stray, stray),
  )
}
