// What the sitting's claims are written with. The page runs none of this.
part of sitting

// The player's own game, wherever it is, if it has a volley and isn't over.
spec fn Sitting.game_in_progress(self) -> Attempt? {
  if @is_watching or @shown.game.volleys <= 0 or @shown.game.phase == :over {
    @set_aside
  } else {
    @shown
  }
}

spec fn Sitting.has_no_requests(self) -> Bool {
  @requests.asking == :not_asked and @requests.calling == :not_calling
}

spec fn Sitting.has_same_games(self, other: Sitting) -> Bool {
  identical(@shown.game, other.shown.game)
    and identical(@shown.history, other.shown.history)
    and @shown.latest_step == other.shown.latest_step
    and identical(@set_aside, other.set_aside)
}

// A claim can't edit anything, so these two take a copy and return what becomes of it.
fn after_take_back(take sitting: Sitting) -> Sitting {
  sitting.take_back()
  sitting
}

fn after_tick(take game: Game) -> Game {
  game.advance()
  game
}
