// What a volley will do, which is found by launching it in a copy of the game.
import ./aim { Aim }
import ./game { Game }
import ./gap
import ./world { robot_radius }

// `then` is the game at the tick when the volley makes a route, or else once it's at rest again.
pub data Outlook { aim: Aim, then: Game, falls: Int }

pub fn of(game: Game, aim: Aim) -> Outlook {
  claim result.aim == aim

  var then = copy game
  then.launch(aim)
  while not (then.is_bridged or then.is_at_rest() or has_missed_last_chance(then)) {
    then.advance()
  }

  Outlook { aim, then, falls: then.world.crew.tally().fallen - game.world.crew.tally().fallen }
}

// The gap has to narrow by enough to see, and that's no use unless there's another volley to come.
pub fn Outlook.helps(self, game: Game) -> Bool {
  @then.is_bridged
    or (@then.world.next_in_line() is not none
      and gap.of(@then.world).width() <= gap.of(game.world).width() - robot_radius)
}

// If the last volley doesn't mend a broken route, what's left of the bridge unpicks. That takes
// long to play out, and such a volley is never suggested.
fn has_missed_last_chance(game: Game) -> Bool {
  game.phase == :unpicking and game.world.flyers().is_empty()
}
