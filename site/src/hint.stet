// The answer to a player who asks for a hint.
import ./aim { Aim }
import ./game { Game }
import ./outlook { Outlook }
import ./search

// `hint` is none if nothing that was tried helps.
pub type Answer { asked_of: Game, pub readonly hint: Outlook? }
  // A hint is just what comes of launching its volley in the game that it was asked of.
  claim if @hint is some(offered) {
    identical(offered, outlook.of(@asked_of, offered.aim)) and offered.helps(@asked_of)
  }
  // No hint spends the last robots without making a route.
  claim if @hint is some(offered) { offered.then.is_bridged or offered.then.world.has_line() }

// The answer is for the bridge as it will be once it has come to rest. This can take seconds.
pub fn find(swaying: Game) -> Answer {
  var game = copy swaying
  while not (game.is_at_rest() or game.is_bridged) { game.advance() }
  if game.phase != :aiming { return Answer { asked_of: game, hint: none } }
  Answer(game, search.best_aim(game))
}

// The search only proposes a volley. This works out what it does, and whether that helps.
pub fn Answer.new(game: Game, proposed: Aim) -> Answer {
  ahead = outlook.of(game, proposed)
  hint: Outlook? = if ahead.helps(game) { ahead } else { none }
  Answer { asked_of: game, hint }
}

// An answer holds for as long as its bridge stays at rest, and never for any other.
pub fn Answer.is_for(self, game: Game) -> Bool {
  claim if result {
    game.is_at_rest()
      and game.world.canyon == @asked_of.world.canyon
      and game.world.crew == @asked_of.world.crew
      and game.world.bodies == @asked_of.world.bodies
      and game.was_bridged == @asked_of.was_bridged
  }

  game.is_at_rest() and @asked_of.differs_only_in_time(game)
}
