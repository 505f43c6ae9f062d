// One sitting at the page, in which the player plays, takes volleys back, moves on and watches.
import extra/undo
import ./aim { Aim }
import ./canyon { Site }
import ./game { Game }
import ./plans
import ./score { Score }

// Each step of the history is the game as it was just before a volley.
pub data Attempt { game: Game, aim: Aim, history: undo.History<Game> }

fn Attempt.new(site: Site) -> Attempt {
  Attempt { game: Game(site), aim: plans.for_site(site)[0], history: undo.History<Game>.new() }
}

pub type Sitting {
  pub readonly shown: Attempt,
  // While this is true the page plays the canyon's plan, and the player only looks on.
  pub readonly is_watching: Bool = false,
}

pub fn Sitting.new() -> Sitting { Sitting { shown: Attempt(:first_gap) } }

pub fn Sitting.visit(edit self, site: Site) {
  @shown = Attempt(site)
  @is_watching = false
}

pub fn Sitting.start_over(edit self) { @visit(@shown.game.site) }

pub fn Sitting.watch(edit self) {
  @start_over()
  @is_watching = true
}

pub fn Sitting.set_aim(edit self, wanted: Aim) {
  if not @is_watching { @shown.aim = wanted }
}

pub fn Sitting.can_launch(self) -> Bool { @shown.game.phase == :aiming and not @is_watching }

pub fn Sitting.launch(edit self) {
  if not @can_launch() { return }
  @shown.history.record(copy @shown.game)
  @shown.game.launch(@shown.aim)
}

pub fn Sitting.can_take_back(self) -> Bool { @shown.history.can_undo() }
pub fn Sitting.take_back(edit self) { @shown.history.undo(edit @shown.game) }

// Plays a tick, and returns any score to save. There's one as soon as nobody is left to move, since
// the player may not wait for the result.
pub fn Sitting.advance(edit self) -> Score? {
  claim if result is not none { not @is_watching }

  earlier_phase = copy @shown.game.phase
  @shown.game.advance()
  if @is_watching {
    @shown.follow_plan()
  } else if @shown.game.phase is :settling | :over and @shown.game.phase != earlier_phase {
    return score.of(@shown.game)
  }

  none
}

// The next aim is on show for as long as the bridge takes to come to rest.
fn Attempt.follow_plan(edit self) {
  if @game.phase != :aiming { return }
  @aim = plans.for_site(@game.site).get(@game.volleys) else return
  if @game.is_at_rest() { @game.launch(@aim) }
}
