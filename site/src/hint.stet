// The answer to a player who asks for a hint.
import ./game { Game }
import ./outlook { Outlook }
import ./search

// `hint` is none if nothing that was tried helps.
pub type Answer { asked_of: Game, pub readonly hint: Outlook? }

// The answer is for the bridge as it will be once it has come to rest. This can take seconds.
pub fn find(swaying: Game) -> Answer {
  var game = copy swaying
  while not (game.is_at_rest() or game.is_bridged) { game.advance() }
  if game.phase != :aiming { return Answer { asked_of: game, hint: none } }
  ahead = outlook.of(game, search.best_aim(game))
  hint: Outlook? = if ahead.helps(game) { ahead } else { none }
  Answer { asked_of: game, hint }
}
